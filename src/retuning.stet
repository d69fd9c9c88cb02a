// Improves one stack by changing only its thicknesses. A layer may go anywhere within its
// material's limits, so narrow those first, by Stack.confined.
//
// The ceiling is always the worst reflection of the stack that was given, and `betters` is the only
// rule about it. Tuning may aim elsewhere, but an aim only decides what's tested.
import cores
import random
import ./aim { Aim }
import ./assessment { Assessment }
import ./brief { Brief }
import ./goals
import ./ranking { is_no_worse, rank_key }
import ./stack { Stack }
import ./tuning { Scorer, Spread }

part proofs/retuning

// Each try settles in one valley. Some start near the given thicknesses, and the rest afresh.
const try_count = 12
const nearby_try_count = 4
const rounds_per_try = 6

// New thicknesses need a strictly better rank, and only a pass may reflect more than the ceiling.
fn betters(tested: Assessment, known: Assessment, brief: Brief, ceiling: F64) -> Bool {
  claim result
    == ((tested.worst_reflection() <= ceiling or tested.passes(brief))
      and not is_no_worse(known, tested, brief))

  (tested.worst_reflection() <= ceiling or tested.passes(brief))
    and rank_key(tested, brief) < rank_key(known, brief)
}

// It's what was known, or has the same materials and betters it.
spec fn keeps_or_betters(found: Assessment, known: Assessment, brief: Brief, ceiling: F64) -> Bool {
  identical(found, known)
    or (found.stack.has_materials_of(known.stack) and betters(found, known, brief, ceiling))
}

// If the other passes, so does the one that's kept, and it reflects no more.
spec fn keeps_pass_of(kept: Assessment, other: Assessment, brief: Brief) -> Bool {
  opaque

  if other.passes(brief) {
    kept.passes(brief) and kept.worst_reflection() <= other.worst_reflection()
  }
}

// No stack that passed its test was given up for one that fails or reflects more.
spec fn has_best_pass(best: Assessment, brief: Brief) -> Bool {
  every assessment.assess(_, _) returned tested { keeps_pass_of(best, tested, brief) }
}

spec fn has_tested_each_step(from: Stack) -> Bool {
  every moved in from.one_step_away() {
    any assessment.unless_rejected(_, tried) returned _ { identical(tried, moved) }
  }
}

pub fn retune(brief: Brief, given: Assessment, seed: Int) -> Assessment {
  claim keeps_or_betters(result, given, brief, given.worst_reflection())
  claim before assessment.assess(used, _) { identical(used, brief) }

  // It gives up no pass, so it never ends on a FAIL that's one step from one.
  claim has_best_pass(result, brief) and has_tested_each_step(result.stack)

  // It ends only where no single step is better.
  claim result.stack.one_step_away().is_empty()
    or any better_by_one_step(used, known, ceiling) returned better {
      identical(used, brief)
        and identical(known, result)
        and identical(ceiling, given.worst_reflection())
        and better is none
    }

  if given.stack.one_step_away().is_empty() { return given }

  ceiling = given.worst_reflection()
  var best = hunt(brief, given, ceiling, seed)
  proof passes_are_kept(brief)
  loop {
    invariant keeps_or_betters(best, given, brief, ceiling)
    invariant has_best_pass(best, brief)

    best = descend(brief, best, ceiling)

    // That goes by probes, and gives up at a rejected stack, so full tests have the last word.
    best = better_by_one_step(brief, best, ceiling) else return best
  }
}

// Heads for the brief's goal for transmission, and for no more than this reflection.
fn aim_under(most_reflected: F64, brief: Brief) -> Aim {
  Aim { min_transmission_percent: brief.min_transmission_percent, most_reflected }
}

// Looks in the two places where a gain can be: under the ceiling, and among the passes above it.
fn hunt(brief: Brief, given: Assessment, ceiling: F64, seed: Int) -> Assessment {
  claim keeps_or_betters(result, given, brief, ceiling) and has_best_pass(result, brief)

  aim = aim_under(ceiling, brief)
  best = better_by_tuning(brief, given, ceiling, aim, seed) else given

  // A pass above the ceiling can only be a gain if the given stack is only too dark.
  if not given.is_only_too_dark(brief) { return best }

  // Meeting the aim is then a pass under the ceiling, which none above it can beat. Any other pass
  // so far was found by chance, while tuning aimed lower, so there may well be a better one.
  if aim.is_met_by(best) { return best }

  proof passes_are_kept(brief)
  pass = pass_near(brief, given, ceiling, seed) else return best
  if betters(pass, best, brief, ceiling) { pass } else { best }
}

// Aims at the brief's own goals, and returns nothing but a pass. It tries single steps first, since
// tuning alone could overlook a pass that's a step away.
fn pass_near(brief: Brief, given: Assessment, ceiling: F64, seed: Int) -> Assessment? {
  proved require not given.passes(brief)

  claim if result is some(found) {
    found.passes(brief) and found.stack.has_materials_of(given.stack)
  }

  claim has_best_pass(result else given, brief)

  proof passes_are_kept(brief)
  aim = aim_under(goals.most_reflected(brief.max_reflection_percent), brief)
  stepped = better_by_one_step(brief, given, ceiling) else given
  best = better_by_tuning(brief, stepped, ceiling, aim, seed) else stepped
  if best.passes(brief) { best } else { none }
}

// Moves all the layers together. Each try has its own random numbers, which come only from the
// seed, so neither the number of cores nor any other stack changes the result.
fn better_by_tuning(
  brief: Brief,
  known: Assessment,
  ceiling: F64,
  aim: Aim,
  seed: Int,
) -> Assessment? {
  claim if result is some(found) { keeps_or_betters(found, known, brief, ceiling) }
  claim has_best_pass(result else known, brief)

  tuned = cores.map(List.filled_by(try_count, i => i), i => {
    var rng = random.stream(seed, i)
    spread = if i < nearby_try_count { Spread.nearby } else { Spread.anywhere }
    tests = tuning.tune(brief, aim, known.stack, spread, rounds_per_try, edit rng).tests
    best_gain(brief, known, ceiling, tests) else known
  })

  // Each try's best keeps that try's passes. Without this, the proof takes a long search.
  proof passes_are_kept(brief)
  prove every assessment.assess(_, _) returned tested {
    any kept in tuned { keeps_pass_of(kept, tested, brief) }
  }

  best_gain(brief, known, ceiling, tuned)
}

// Walks downhill from a stack, and returns the best full test on the way, which may be the first.
// With fine steps, that's far quicker than giving each step a full test.
fn descend(brief: Brief, known: Assessment, ceiling: F64) -> Assessment {
  claim keeps_or_betters(result, known, brief, ceiling) and has_best_pass(result, brief)
  claim before assessment.assess(given, _) { identical(given, brief) }

  // From a pass that's above the ceiling, the walk has to be free to stay up there. Otherwise it
  // would count that pass as a miss, and head for thicknesses that are too dark.
  aim = aim_under(max(ceiling, known.worst_reflection()), brief)
  var scorer = Scorer(brief, aim, known.stack, [known.worst().variation])
  var best = copy known
  loop {
    invariant keeps_or_betters(best, known, brief, ceiling) and has_best_pass(best, brief)

    bottom_nm = scorer.walk_down(best.stack.thicknesses_nm())
    tested = assessment.assess(brief, known.stack.resized(bottom_nm)) catch _ { return best }
    if betters(tested, best, brief, ceiling) { best = tested }
    if not scorer.learn_from(tested) { return best }
  }
}

spec fn is_gain(outcome: Assessment?, known: Assessment, brief: Brief, ceiling: F64) -> Bool {
  outcome is some(tested) and betters(tested, known, brief, ceiling)
}

// Returns none if no move of one layer by one step is better.
fn better_by_one_step(brief: Brief, known: Assessment, ceiling: F64) -> Assessment? {
  claim if result is some(found) { keeps_or_betters(found, known, brief, ceiling) }
  claim has_best_pass(result else known, brief)
  claim if result is none {
    every moved in known.stack.one_step_away() {
      any assessment.unless_rejected(_, tried) returned outcome {
        identical(tried, moved) and not is_gain(outcome, known, brief, ceiling)
      }
    }
  }

  moves = known.stack.one_step_away()
  tests = cores.map(moves, each => assessment.unless_rejected(brief, each))
  prove every i, moved in moves {
    any assessment.unless_rejected(_, tried) returned outcome {
      identical(tried, moved) and identical(outcome, tests[i])
    }
  }

  prove every assessment.assess(_, _) returned tested {
    any each in tests { each is some(outcome) and identical(outcome, tested) }
  }

  // Without this step, proving that the materials stay takes a long search.
  kept = tests.filter_map(each => each)
  prove every each in kept { each.stack.has_materials_of(known.stack) }
  best_gain(brief, known, ceiling, kept)
}

// Returns the best of the tries that better what's known.
fn best_gain(
  brief: Brief,
  known: Assessment,
  ceiling: F64,
  take tries: List<Assessment>,
) -> Assessment? {
  claim if result is some(found) {
    betters(found, known, brief, ceiling) and any each in old tries { identical(each, found) }
  } else {
    every each in old tries { not betters(each, known, brief, ceiling) }
  }

  claim every tested in old tries { keeps_pass_of(result else known, tested, brief) }

  var best: Assessment? = none
  for tested in take tries {
    if betters(tested, best else known, brief, ceiling) { best = tested }
  }

  best
}
