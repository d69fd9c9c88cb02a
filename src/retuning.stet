// Lowers one stack's worst reflection by changing only its thicknesses. A layer may go anywhere
// within its material's limits, so narrow those first, by Stack.confined.
import cores
import random
import ./assessment { Assessment }
import ./brief { Brief }
import ./tuning { Spread }

// Each try settles in one valley. Some start near the given thicknesses, and the rest afresh.
const try_count = 12
const nearby_try_count = 4
const rounds_per_try = 6

pub fn retune(brief: Brief, given: Assessment, seed: Int) -> Assessment {
  claim result.keeps_or_betters(given)
  claim before assessment.assess(used, _) { identical(used, brief) }

  // It ends only where no single step is better.
  claim result.stack.one_step_away().is_empty()
    or any better_by_one_step(_, known) returned better {
      identical(known, result) and better is none
    }

  if given.stack.one_step_away().is_empty() { return given }

  var best = better_by_tuning(brief, given, seed) else given
  loop {
    invariant best.keeps_or_betters(given)

    best = tuning.descend(brief, best)

    // That goes by probes, and gives up at a rejected stack, so full tests have the last word.
    best = better_by_one_step(brief, best) else return best
  }
}

// Moves all the layers together. Each try has its own random numbers, which come only from the
// seed, so neither the number of cores nor any other stack changes the result.
fn better_by_tuning(brief: Brief, known: Assessment, seed: Int) -> Assessment? {
  claim if result is some(found) { found.keeps_or_betters(known) }

  tuned = cores.map(List.filled_by(try_count, i => i), i => {
    var rng = random.stream(seed, i)
    spread = if i < nearby_try_count { Spread.nearby } else { Spread.anywhere }
    tuning.tune(brief, known.stack, spread, rounds_per_try, edit rng).best
  })

  best_below(known, tuned)
}

// Returns none if no move of one layer by one step lowers the worst reflection.
fn better_by_one_step(brief: Brief, known: Assessment) -> Assessment? {
  claim if result is some(found) { found.keeps_or_betters(known) }
  claim if result is none {
    every moved in known.stack.one_step_away() {
      any assessment.unless_rejected(_, tried) returned outcome {
        identical(tried, moved) and not is_below(outcome, known)
      }
    }
  }

  moves = known.stack.one_step_away()
  tests = cores.map(moves, each => assessment.unless_rejected(brief, each))
  prove every i, moved in moves {
    any assessment.unless_rejected(_, tried) returned outcome {
      identical(tried, moved) and identical(outcome, tests[i])
    }
  }

  best_below(known, tests)
}

spec fn is_below(outcome: Assessment?, known: Assessment) -> Bool {
  outcome is some(tested) and tested.worst_reflection() < known.worst_reflection()
}

// Returns the best of the tries, if that's strictly better than what's known.
fn best_below(known: Assessment, take tries: List<Assessment?>) -> Assessment? {
  claim if result is none {
    every each in old tries { not is_below(each, known) }
  } else {
    is_below(result, known) and any each in old tries { identical(each, result) }
  }

  var best: Assessment? = none, least = known.worst_reflection()
  for at, each in take tries {
    invariant if best is some(kept) {
      identical(least, kept.worst_reflection()) and is_below(best, known)
    } else {
      identical(least, known.worst_reflection())
        and every done in (old tries)[..at] { not is_below(done, known) }
    }

    tested = each else continue
    if tested.worst_reflection() < least {
      least = tested.worst_reflection()
      best = tested
    }
  }

  best
}
