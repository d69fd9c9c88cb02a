// Lowers one stack's worst reflection by changing only its thicknesses. A layer may go anywhere
// within its material's limits, so narrow those first, by Stack.confined.
import cores
import ./assessment { Assessment }
import ./brief { Brief }

pub fn retune(brief: Brief, given: Assessment) -> Assessment {
  var best = given
  loop { best = better_by_one_step(brief, best) else return best }
}

// Returns none if no move of one layer by one step lowers the worst reflection.
fn better_by_one_step(brief: Brief, known: Assessment) -> Assessment? {
  best_below(
    known,
    cores.map(known.stack.one_step_away(), each => assessment.unless_rejected(brief, each)),
  )
}

// Returns the best of the tries, if that's strictly better than what's known.
fn best_below(known: Assessment, take tries: List<Assessment?>) -> Assessment? {
  var best: Assessment? = none, least = known.worst_reflection()
  for each in take tries {
    tested = each else continue
    if tested.worst_reflection() < least {
      least = tested.worst_reflection()
      best = tested
    }
  }

  best
}
