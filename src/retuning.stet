// Lowers one stack's worst reflection by changing only its thicknesses. A layer may go anywhere
// within its material's limits, so narrow those first, by Stack.confined.
import cores
import random
import ./assessment { Assessment }
import ./brief { Brief }
import ./tuning { Spread }

// Each try settles in one valley. Some start near the given thicknesses, and the rest afresh.
const try_count = 12
const nearby_try_count = 4
const rounds_per_try = 6

pub fn retune(brief: Brief, given: Assessment, seed: Int) -> Assessment {
  if given.stack.one_step_away().is_empty() { return given }

  var best = better_by_tuning(brief, given, seed) else given
  loop {
    best = tuning.descend(brief, best)

    // That goes by probes, and gives up at a rejected stack, so full tests have the last word.
    best = better_by_one_step(brief, best) else return best
  }
}

// Moves all the layers together. Each try has its own random numbers, which come only from the
// seed, so neither the number of cores nor any other stack changes the result.
fn better_by_tuning(brief: Brief, known: Assessment, seed: Int) -> Assessment? {
  tuned = cores.map(List.filled_by(try_count, i => i), i => {
    var rng = random.stream(seed, i)
    spread = if i < nearby_try_count { Spread.nearby } else { Spread.anywhere }
    tuning.tune(brief, known.stack, spread, rounds_per_try, edit rng).best
  })

  best_below(known, tuned)
}

// Returns none if no move of one layer by one step lowers the worst reflection.
fn better_by_one_step(brief: Brief, known: Assessment) -> Assessment? {
  best_below(
    known,
    cores.map(known.stack.one_step_away(), each => assessment.unless_rejected(brief, each)),
  )
}

// Returns the best of the tries, if that's strictly better than what's known.
fn best_below(known: Assessment, take tries: List<Assessment?>) -> Assessment? {
  var best: Assessment? = none, least = known.worst_reflection()
  for each in take tries {
    tested = each else continue
    if tested.worst_reflection() < least {
      least = tested.worst_reflection()
      best = tested
    }
  }

  best
}
