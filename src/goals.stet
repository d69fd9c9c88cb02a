// Says whether a figure meets one of the brief's goals. A figure is a share of the light, and a
// goal is a percentage.
import ./brief { Brief, Percent }
import ./energy { Peak }

// Figures count to the nearest billionth of a percent, so one that's within half of that of a goal
// ties with it. The little extra keeps the arithmetic's own errors from breaking a tie.
const tie_percent = 0.501e-9

// The C has already rounded a reflection.
pub fn meets_reflection(share: F64, goal: Percent) -> Bool { share <= most_reflected(goal) }

pub fn meets_transmission(share: F64, goal: Percent?) -> Bool {
  goal is not some(least) or rounded_percent(share) >= least - tie_percent
}

// Returns the highest share that meets the goal, for tuning to aim at.
pub fn most_reflected(goal: Percent) -> F64 { (goal + tie_percent) / 100.0 }

// The share is rounded to 11 places, as the C rounds a reflection.
pub fn rounded_percent(share: F64) -> F64 { (share * 1e11).round() / 1e9 }

// The rest is what claims hold that code to. It shares nothing with it, so that one slip can't
// change both.
pub spec fn reflects_little(share: F64, brief: Brief) -> Bool {
  share <= (brief.max_reflection_percent + 0.501e-9) / 100.0
}

pub spec fn transmits_enough(share: F64, brief: Brief) -> Bool {
  goal = brief.min_transmission_percent else return true
  (share * 1e11).round() / 1e9 >= goal - 0.501e-9
}

pub spec fn meets_goals(peak: Peak, brief: Brief) -> Bool {
  reflects_little(peak.reflected, brief) and transmits_enough(peak.least_transmitted, brief)
}

// It misses neither goal by more than this many percent.
spec fn misses_by_at_most(margin: F64, peak: Peak, brief: Brief) -> Bool {
  peak.reflected * 100.0 <= brief.max_reflection_percent + margin
    and if brief.min_transmission_percent is some(goal) {
      (peak.least_transmitted * 1e11).round() / 1e9 >= goal - margin
    }
}

// To the nearest billionth of a percent, it's as good as both goals.
pub spec fn ties_or_beats_goals(peak: Peak, brief: Brief) -> Bool {
  misses_by_at_most(0.5e-9, peak, brief)
}

// It's further from a goal than any tie. A tie is allowed 0.501e-9, and turning a share into a
// percentage adds an error of its own, so this margin is a round number just above both together.
pub spec fn clearly_misses_a_goal(peak: Peak, brief: Brief) -> Bool {
  not misses_by_at_most(0.51e-9, peak, brief)
}

pub proof fn ties_meet_goals(brief: Brief) {
  claim every peak: Peak {
    if ties_or_beats_goals(peak, brief) { meets_goals(peak, brief) }
  }

  claim every peak: Peak {
    if meets_goals(peak, brief) { not clearly_misses_a_goal(peak, brief) }
  }
}
