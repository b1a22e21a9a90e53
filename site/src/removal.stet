// Estimates how many birds were missed, by the time-removal method (Farnsworth and others, 2002).
//
// Suppose that a bird that hasn't been noticed yet stays unnoticed through a period with the same
// chance, q, each time. New birds then fall off by that factor in each period, and a share q^5 of
// the birds is still unnoticed at the end. The q that best explains the count is found by trying
// every thousandth.
import ./periods { period_count }

pub const fewest_birds = 5

// A 95% interval has each q whose log likelihood is within this of the best.
const likelihood_margin = 1.92

// How many birds were first heard in each period.
pub type NewBirds = List<Size> where it.size == period_count

// Some birds were heard, so they weren't all missed.
pub type Share = F64 where 0.0 <= it < 1.0

// The interval is given both as shares and in whole birds. `most_share` and `most_missed` are none
// when the count is too weak to put any ceiling on it.
pub data Estimate {
  share_missed: Share,
  least_share: Share,
  most_share: Share?,
  missed: Int,
  fewest_missed: Int,
  most_missed: Int?,
}

pub type Verdict = estimated(Estimate) | cut_short | incomplete | too_few | not_declining

pub fn Verdict.estimate(self) -> Estimate? {
  if self is :estimated(estimate) { estimate } else { none }
}

// Every condition for "declining" that README.md gives. It shares no code with `is_declining`, so
// that a slip there can't change both.
pub spec fn meets_conditions(new: NewBirds) -> Bool {
  total = new.sum()

  // The least-squares line drops by tenths / 10 birds a period. If birds came at a steady rate,
  // each period's variance would be total / 5, and the slope's a tenth of that.
  tenths = 2 * (new[0] - new[4]) + (new[1] - new[3])
  is_steeper_than_its_error = tenths > 0 and 50 * tenths * tenths > 100 * total

  new[4] < new[0]
    and new[3] + new[4] < new[0] + new[1]
    and 5 * new[4] < total
    and (new[3] <= new[2] or new[4] <= new[3])
    and is_steeper_than_its_error
}

// The periods that weren't listened to have no new birds, which looks just like a decline. So only
// a count that `is_full` gets an estimate.
pub fn judge(new: NewBirds, is_full: Bool) -> Verdict {
  spec is_given = result is :estimated(_)
  claim is_given == (is_full and new.sum() >= 5 and meets_conditions(new))

  // The reason that's given for having none is a true one.
  claim (result is :cut_short) == not is_full
  claim (result is :too_few) == (is_full and new.sum() < 5)

  // Whatever the conditions may say, a count that's level or rising gets no estimate.
  claim if every i in 1..period_count { new[i] >= new[i - 1] } { not is_given }
  claim if is_given { new[4] < new[0] and new[3] + new[4] < new[0] + new[1] }
  claim if new[2] < new[3] < new[4] { not is_given }

  // And one whose new birds halve in each period does get one.
  spec is_halving = every i in 1..period_count { 2 * new[i] <= new[i - 1] }
  claim if is_full and new.sum() >= 5 and is_halving { is_given }

  if not is_full { return :cut_short }
  if new.sum() < fewest_birds { return :too_few }
  if not is_declining(new) { return :not_declining }
  :estimated(fit(new))
}

fn is_declining(new: NewBirds) -> Bool {
  total: Int = new.sum()
  ends_lower = new[4] < new[0] and new[3] + new[4] < new[0] + new[1]
  ends_below_average = new[4] * period_count < total
  ends_climbing = new[2] < new[3] < new[4]

  // This is the downward slope of a line through the periods. If birds turned up at a steady rate,
  // it would average 0 with a variance of 2 × total, so it has to exceed one standard error.
  fall: Int = 2 * new[0] + new[1] - new[3] - 2 * new[4]
  is_beyond_chance = fall > 0 and fall * fall > 2 * total

  ends_lower and ends_below_average and is_beyond_chance and not ends_climbing
}

fn fit(new: NewBirds) -> Estimate {
  chances = List.filled_by(999, i => F64(i + 1) / 1000.0)
  best = chances.max_by(q => log_likelihood(new, q)) else panic("there are chances to try")
  floor = log_likelihood(new, best) - likelihood_margin
  plausible = chances.filter(q => log_likelihood(new, q) >= floor)
  (lowest, highest) = (plausible[0], plausible[plausible.size - 1])
  has_ceiling = highest != chances.last()

  Estimate {
    share_missed: best.powi(period_count),
    least_share: lowest.powi(period_count),
    most_share: if has_ceiling { highest.powi(period_count) } else { none },
    missed: birds_missed(new, best),
    fewest_missed: birds_missed(new, lowest),
    most_missed: if has_ceiling { birds_missed(new, highest) } else { none },
  }
}

// How well q explains when the birds were first heard, given that they were heard at all.
fn log_likelihood(new: NewBirds, q: F64) -> F64 {
  var total = 0.0
  for period, birds in new {
    chance = q.powi(period) * (1.0 - q) / (1.0 - q.powi(period_count))
    total += F64(birds) * chance.ln()
  }

  total
}

fn birds_missed(new: NewBirds, q: F64) -> Int {
  share = q.powi(period_count)
  (F64(new.sum()) * share / (1.0 - share)).round().to_int_clamped()
}

// How many new birds the fit expects in a period, which may be one after the count has ended.
pub fn Estimate.expected_in(self, period: Int, birds_heard: Int) -> F64 {
  q = @share_missed.pow(1.0 / F64(period_count))
  F64(birds_heard) / (1.0 - @share_missed) * q.powi(period) * (1.0 - q)
}
