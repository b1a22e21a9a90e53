fn estimate_for(new: NewBirds) -> Estimate {
  :estimated(estimate) = judge(new, true) else panic("there's no estimate")
  estimate
}

test "when new birds halve in each period, one in 32 is missed" {
  estimate = estimate_for([16, 8, 4, 2, 1])
  expect estimate.share_missed.is_near(1.0 / 32.0, 1e-9) and estimate.missed == 1
  expect estimate.expected_in(0, 31).is_near(16.0, 1e-6)
  expect estimate.expected_in(5, 31).is_near(0.5, 1e-6)
}

test "when a third of the rest are found in each period, 32 of 243 are missed" {
  estimate = estimate_for([81, 54, 36, 24, 16])
  expect estimate.missed == 32
  expect estimate.fewest_missed == 18 and estimate.most_missed == 60
}

test "when every bird is heard at once, none is thought to be missed" {
  expect estimate_for([9, 0, 0, 0, 0]).missed == 0
}

test "a weak decline puts no ceiling on the birds missed" {
  expect estimate_for([4, 3, 2, 2, 1]).most_missed is none
}

test "level, rising, humped and rebounding counts get no estimate" {
  new: List<Size> = each(
    [3, 3, 3, 3, 3],
    [1, 2, 3, 4, 5],
    [4, 4, 4, 4, 3],
    [1, 3, 9, 3, 1],
    [10, 0, 0, 0, 6],
    [20, 1, 2, 3, 4],
    [9, 0, 0, 9, 0],
  )
  expect judge(new, true) == :not_declining
}

test "a count that fails just one condition gets no estimate, and its neighbor that passes does" {
  (fails_one, passes): (List<Size>, List<Size>) = each(
    // The last period is above the average, and then exactly at it.
    ([12, 4, 2, 0, 5], [12, 4, 2, 0, 4]),
    ([12, 2, 2, 0, 4], [12, 2, 3, 0, 4]),
    // The slope is under one standard error, and then exactly one.
    ([5, 4, 3, 3, 3], [6, 4, 3, 3, 3]),
    ([5, 4, 4, 2, 3], [5, 4, 3, 2, 3]),
    // The last period has as many as the first.
    ([1, 9, 0, 0, 1], [2, 9, 0, 0, 1]),
    // The last two have as many as the first two.
    ([9, 0, 0, 9, 0], [9, 0, 0, 8, 0]),
    // The last three climb.
    ([20, 1, 2, 3, 4], [20, 1, 3, 3, 4]),
  )
  expect judge(fails_one, true) == :not_declining
  expect judge(passes, true) is :estimated(_)
}

// This fits the line as a textbook does, so it checks the whole numbers that `is_declining` uses.
fn slope_in_standard_errors(new: NewBirds) -> F64 {
  mean = F64(new.sum()) / 5.0
  var covariance = 0.0, spread = 0.0
  for period, birds in new {
    covariance += (F64(period) - 2.0) * (F64(birds) - mean)
    spread += (F64(period) - 2.0).powi(2)
  }

  (covariance / spread) / (mean / spread).sqrt()
}

test "every count of up to five birds a period is declining just when README.md says" {
  for digits in 1..6.pow(5) {
    new: List<Size> = List.filled_by(5, period => Size(digits / 6.pow(period) % 6))
    expected = new[4] < new[0]
      and new[3..].sum() < new[..2].sum()
      and F64(new[4]) < F64(new.sum()) / 5.0
      and not (new[2] < new[3] and new[3] < new[4])
      and slope_in_standard_errors(new) < -1.000001
    expect is_declining(new) == expected
  }
}

expect judge([0, 0, 0, 0, 0], true) == :too_few
expect judge([3, 1, 0, 0, 0], true) == :too_few
expect judge([4, 1, 0, 0, 0], true) is :estimated(_)
expect judge([16, 8, 4, 0, 0], false) == :cut_short

type Few = Size where it <= 12

// The likelihood peaks where the model's mean period of first detection is the count's own.
test "the fitted curve has the count's total and its mean period" (drawn: [Few; 5]) {
  new: List<Size> = drawn.sorted().reversed().map(birds => Size(birds))
  :estimated(estimate) = judge(new, true) else return
  var total = 0.0, lateness = 0.0
  for period, birds in new {
    expected = estimate.expected_in(period, new.sum())
    total += expected
    lateness += F64(period) * (expected - F64(birds))
  }

  expect total.is_near(F64(new.sum()), 1e-6) and (lateness / total).abs() < 0.002
  expect estimate.fewest_missed <= estimate.missed
  if estimate.most_missed is some(most) { expect estimate.missed <= most }
}
