// The estimate of the birds that went unnoticed, or the reason that there's none.
import ./periods { clock_text }
import ./removal { Estimate, Verdict, fewest_birds }

pub view Missed(verdict: Verdict, seconds_listened: Int) {
  <hgroup class="missed">
    <h2>
      if verdict is :estimated(estimate) {
        {headline(estimate)}
      } else {
        "No estimate of missed birds"
      }
    </h2>
    <p>{explain(verdict, seconds_listened)}</p>
  </hgroup>
}

pub fn headline(estimate: Estimate) -> Text { "{share_text(estimate.share_missed)} missed" }

pub fn share_text(share: F64) -> Text {
  percent = share * 100.0
  if percent < 1.0 { "Under 1%" } else { "About {percent.to_fixed(0)}%" }
}

fn explain(verdict: Verdict, seconds_listened: Int) -> Text {
  match verdict {
    :estimated(estimate) => "{best_guess(estimate)} {range(estimate)}"
    :cut_short =>
      "This count ended at {clock_text(seconds_listened)}, and an estimate takes all ten minutes."
    :incomplete => "This count is incomplete. Minutes that nobody listened to look quiet, and would make an estimate too low."
    :too_few => "It takes at least {fewest_birds} birds to tell whether new ones are tapering off."
    :not_declining =>
      "New birds weren't clearly tapering off, so there's no telling how many more there were."
  }
}

fn best_guess(estimate: Estimate) -> Text {
  if estimate.missed == 0 { return "You probably heard every bird that was calling." }
  "Roughly {estimate.missed.with_noun("more bird", "more birds")} went unnoticed."
}

fn range(estimate: Estimate) -> Text {
  match estimate.most_missed {
    none => "The decline is weak, so the true number missed could be far higher."
    some(most) if most == estimate.fewest_missed => "The decline is steep and clear."
    some(most) => "The number missed is likely to be from {estimate.fewest_missed} to {most}."
  }
}

pub view Method() {
  <details class="screen-only">
    <summary>"How is this worked out?"</summary>
    <p class="muted">
      "If each bird has the same chance of being noticed in any two minutes, new birds fall off by a steady factor. The curve is the one that best fits your count, and what's left under it after ten minutes is the share missed. The range is a 95% interval."
    </p>
    <p class="muted">
      "All species are pooled. Birds that seldom or never call, or are out of earshot, leave little trace in a count, so the true share tends to be higher."
    </p>
  </details>
}
