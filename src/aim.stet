// What tuning steers by. An aim only decides which stacks get tested. Their verdicts and ranks
// always go by the brief, whatever the aim was.
import ./assessment { Assessment }
import ./brief { Percent }
import ./goals

// Tuning looks for the least reflection within these limits. `Aim {}` has none.
pub data Aim {
  min_transmission_percent: Percent? = none,
  most_reflected: F64 = F64.infinity(),  // a share
}

pub fn Aim.allows(self, reflected: F64, transmitted: F64) -> Bool {
  goals.meets_transmission(transmitted, @min_transmission_percent) and reflected <= @most_reflected
}

pub fn Aim.is_met_by(self, tested: Assessment) -> Bool {
  tested.worst_reflection() <= @most_reflected and @transmits_enough(tested)
}

pub fn Aim.transmits_enough(self, tested: Assessment) -> Bool {
  goal = @min_transmission_percent else return true
  goals.meets_transmission(tested.least_transmission(), goal)
}

// The lower key suits the aim better.
pub fn Aim.key(self, tested: Assessment) -> (Bool, F64) {
  (not @is_met_by(tested), tested.worst_reflection())
}
