// Improves one stack by changing only its thicknesses. A layer may go anywhere within its
// material's limits, so narrow those first, by Stack.confined.
import cores
import random
import ./aim { Aim }
import ./assessment { Assessment }
import ./brief { Brief }
import ./goals
import ./stack { Stack }
import ./tuning { Spread, has_best_pass }

// Each try settles in one valley. Some start near the given thicknesses, and the rest afresh.
const try_count = 12
const nearby_try_count = 4
const rounds_per_try = 6

spec fn has_tested_each_step(from: Stack) -> Bool {
  every moved in from.one_step_away() {
    any assessment.unless_rejected(_, tried) returned _ { identical(tried, moved) }
  }
}

pub fn retune(brief: Brief, given: Assessment, seed: Int) -> Assessment {
  claim result.keeps_or_betters(given, brief, given.worst_reflection())
  claim before assessment.assess(used, _) { identical(used, brief) }

  // It gives up no pass, so it never ends on a FAIL that's one step from one.
  claim has_best_pass(result, brief) and has_tested_each_step(result.stack)

  // It ends only where no single step is better.
  claim result.stack.one_step_away().is_empty()
    or any better_by_one_step(used, known, ceiling) returned better {
      identical(used, brief)
        and identical(known, result)
        and identical(ceiling, given.worst_reflection())
        and better is none
    }

  if given.stack.one_step_away().is_empty() { return given }

  ceiling = given.worst_reflection()
  var best = better_by_tuning(brief, given, ceiling, seed) else given

  // That aimed under the ceiling, but a pass may reflect as much as the goal.
  if given.is_only_too_dark(brief)
      and (not best.passes(brief) or best.worst_reflection() > ceiling) {
    pass = pass_near(brief, given, seed)
    if pass is some(found) and found.betters(best, brief, ceiling) { best = found }
  }

  proof assessment.passes_are_kept(brief)
  loop {
    invariant best.keeps_or_betters(given, brief, ceiling)
    invariant has_best_pass(best, brief)

    best = tuning.descend(brief, best, ceiling)

    // That goes by probes, and gives up at a rejected stack, so full tests have the last word.
    best = better_by_one_step(brief, best, ceiling) else return best
  }
}

// Looks for a pass for a stack that fails. Tuning alone could overlook one that's a step away.
fn pass_near(brief: Brief, given: Assessment, seed: Int) -> Assessment? {
  proved require not given.passes(brief)

  claim if result is some(found) {
    found.passes(brief) and found.stack.has_materials_of(given.stack)
  }

  claim has_best_pass(result else given, brief)

  ceiling = goals.most_reflected(brief.max_reflection_percent)
  proof assessment.passes_are_kept(brief)
  stepped = better_by_one_step(brief, given, ceiling) else given
  best = better_by_tuning(brief, stepped, ceiling, seed) else stepped
  if best.passes(brief) { best } else { none }
}

// Moves all the layers together. Each try has its own random numbers, which come only from the
// seed, so neither the number of cores nor any other stack changes the result.
fn better_by_tuning(brief: Brief, known: Assessment, ceiling: F64, seed: Int) -> Assessment? {
  claim if result is some(found) { found.keeps_or_betters(known, brief, ceiling) }
  claim has_best_pass(result else known, brief)

  aim = Aim { min_transmission_percent: brief.min_transmission_percent, most_reflected: ceiling }
  tuned = cores.map(List.filled_by(try_count, i => i), i => {
    var rng = random.stream(seed, i)
    spread = if i < nearby_try_count { Spread.nearby } else { Spread.anywhere }
    tests = tuning.tune(brief, aim, known.stack, spread, rounds_per_try, edit rng).tests
    best_gain(brief, known, ceiling, tests)
  })

  // Each try's best keeps that try's passes. Without this, the proof takes a long search.
  proof assessment.passes_are_kept(brief)
  prove every assessment.assess(_, _) returned tested {
    known.keeps_pass_of(tested, brief)
      or any each in tuned { each is some(kept) and kept.keeps_pass_of(tested, brief) }
  }

  best_gain(brief, known, ceiling, tuned.filter_map(each => each))
}

// Returns none if no move of one layer by one step is better.
fn better_by_one_step(brief: Brief, known: Assessment, ceiling: F64) -> Assessment? {
  claim if result is some(found) { found.keeps_or_betters(known, brief, ceiling) }
  claim has_best_pass(result else known, brief)
  claim if result is none {
    every moved in known.stack.one_step_away() {
      any assessment.unless_rejected(_, tried) returned outcome {
        identical(tried, moved) and not is_gain(outcome, known, brief, ceiling)
      }
    }
  }

  moves = known.stack.one_step_away()
  tests = cores.map(moves, each => assessment.unless_rejected(brief, each))
  prove every i, moved in moves {
    any assessment.unless_rejected(_, tried) returned outcome {
      identical(tried, moved) and identical(outcome, tests[i])
    }
  }

  prove every assessment.assess(_, _) returned tested {
    any each in tests { each is some(kept) and identical(kept, tested) }
  }

  best_gain(brief, known, ceiling, tests.filter_map(each => each))
}

spec fn is_gain(outcome: Assessment?, known: Assessment, brief: Brief, ceiling: F64) -> Bool {
  outcome is some(tested) and tested.betters(known, brief, ceiling)
}

// Returns the best of the tries that better what's known.
fn best_gain(
  brief: Brief,
  known: Assessment,
  ceiling: F64,
  take tries: List<Assessment>,
) -> Assessment? {
  claim if result is none {
    every each in old tries { not is_gain(each, known, brief, ceiling) }
  } else {
    is_gain(result, known, brief, ceiling)
      and any each in old tries { result is some(found) and identical(each, found) }
  }

  claim every tested in old tries { (result else known).keeps_pass_of(tested, brief) }

  var best: Assessment? = none
  for tested in take tries {
    if tested.betters(best else known, brief, ceiling) { best = tested }
  }

  best
}
