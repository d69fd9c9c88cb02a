// Chooses sequences of materials. It grows the best stacks a layer at a time, tunes each new one
// briefly, and gives the most promising a longer tuning.
import cores
import random { Rng }
import ./aim { Aim }
import ./assessment { Assessment }
import ./brief { Brief, Material }
import ./medium
import ./ranking {
  best_of_each, has_depth, has_no_repeats, is_ranked, rank_key, ranked, stands_for,
}
import ./stack { Layer, Stack, is_supplied }
import ./tuning { Spread }

const parents_per_depth = 4
const finalists_per_depth = 12
const fresh_tries_per_depth = 96
const screening_rounds = 2
const polishing_rounds = 12

// Once a stack passes, this many layers in a row that bring nothing better end the search. Until
// then it goes on, since thin films may only help in larger groups.
const fruitless_depths_allowed = 3

pub data Findings {
  ranked: List<Assessment> = [],  // the best thicknesses found for each sequence of materials
  rejected_count: Int = 0,
}

data Job { start: Stack, spread: Spread }

// What's kept of a job's tests. The two are none if every test was rejected, and only differ if the
// aim ignores the brief's goal for transmission.
data Outcome {
  lead: Assessment?,  // the best for the aim, which the search builds on
  best: Assessment?,  // the best for the brief, which the ranking mustn't lose
  rejected_count: Int,
}

// Every stack that has had a full test is here, or else one of the same materials that's no worse.
spec fn has_every_test(brief: Brief, kept: [Assessment]) -> Bool {
  every assessment.assess(_, _) returned tested {
    any each in kept { stands_for(each, tested, brief) }
  }
}

spec fn were_tested(kept: [Assessment]) -> Bool {
  every each in kept {
    any assessment.assess(_, _) returned tested { identical(each, tested) }
  }
}

spec fn is_design(brief: Brief, stack: Stack, depth: Int) -> Bool {
  stack.layers.size == depth and every layer in stack.layers { is_supplied(brief, layer) }
}

spec fn has_two_materials(brief: Brief) -> Bool {
  brief.materials.size > 1 and brief.materials[0].name != brief.materials[1].name
}

// It has the best test of each sequence of materials, once and in order, and nothing else.
spec fn ranks_the_tests(brief: Brief, kept: [Assessment]) -> Bool {
  is_ranked(brief, kept)
    and has_every_test(brief, kept)
    and were_tested(kept)
    and has_no_repeats(kept)
    and every each in kept {
      1 <= each.stack.layers.size <= brief.max_layers
        and is_design(brief, each.stack, each.stack.layers.size)
    }
}

// A search doesn't find that nothing passes until it has tried every number of layers that's
// allowed.
spec fn went_deep_enough(brief: Brief, kept: [Assessment]) -> Bool {
  if has_two_materials(brief) and assessment.assess never failed _ {
    kept.any(each => each.passes(brief))
      or every depth in 1..=brief.max_layers { has_depth(kept, depth) }
  }
}

// Only tests pass `fresh_tries`, to make a search quicker.
pub fn search(brief: Brief, seed: Int, fresh_tries: Size = fresh_tries_per_depth) -> Findings {
  // Some stack is tested, so the ranking is only empty if every test was rejected.
  claim assessment.assess called
  claim before assessment.assess(given, _) { identical(given, brief) }
  claim ranks_the_tests(brief, result.ranked)
  claim went_deep_enough(brief, result.ranked)

  // It only gives up after a search, with the same seed, that ignores the goal for transmission.
  claim result.ranked.any(each => each.passes(brief))
    or any explore(_, aim, used, tries) returned _ {
      used == seed
        and tries == fresh_tries
        and identical(aim, Aim { min_transmission_percent: none, most_reflected: F64.infinity() })
    }

  to_goal = Aim { min_transmission_percent: brief.min_transmission_percent }
  steered = explore(brief, to_goal, seed, fresh_tries)
  if brief.min_transmission_percent is none or steered.ranked.any(each => each.passes(brief)) {
    return steered
  }

  // Heading for the goal for transmission can lead away from a stack that meets it. So this tests
  // every stack that a search without that goal would.
  plain = explore(brief, Aim {}, seed, fresh_tries)
  proof ranking.standing_for_is_transitive(brief)
  Findings {
    ranked: ranked(brief, best_of_each(brief, steered.ranked + plain.ranked)),
    rejected_count: steered.rejected_count + plain.rejected_count,
  }
}

// The aim decides which stacks are tuned further and grown. The brief decides how they're ranked,
// and whether to stop early.
fn explore(brief: Brief, aim: Aim, seed: Int, fresh_tries: Size) -> Findings {
  claim assessment.assess called
  claim before assessment.assess(given, _) { identical(given, brief) }
  claim ranks_the_tests(brief, result.ranked)
  claim went_deep_enough(brief, result.ranked)

  var findings = Findings {}, rng = random.new(seed)
  var parents: List<Stack> = [Stack.bare()], grandparents = List<Stack>()
  for depth in 1..=brief.max_layers {
    invariant if depth == 1 { parents.size == 1 } else { assessment.assess called }
    invariant is_ranked(brief, findings.ranked)
    invariant has_every_test(brief, findings.ranked)
    invariant were_tested(findings.ranked)
    invariant has_no_repeats(findings.ranked)
    invariant every parent in parents { is_design(brief, parent, depth - 1) }
    invariant every parent in grandparents { is_design(brief, parent, depth - 2) }
    invariant every each in findings.ranked {
      1 <= each.stack.layers.size < depth and is_design(brief, each.stack, each.stack.layers.size)
    }

    invariant if has_two_materials(brief) and assessment.assess never failed _ {
      parents.size > 0 and every tried in 1..depth { has_depth(findings.ranked, tried) }
    }

    jobs = jobs_for(grown(brief, parents, grandparents, proof_only(depth)), fresh_tries, edit rng)
    prove every job in jobs { is_design(brief, job.start, depth) }
    screened = run(brief, aim, jobs, screening_rounds, edit rng, edit findings.rejected_count)
    prove every each in screened { is_design(brief, each.stack, depth) }

    // Polishing starts from a finalist, but is scored on probes, so it may end up worse.
    finals = most_promising(aim, screened, finalists_per_depth)
      .map(start => Job { start, spread: :nearby })

    // Without this step, the next one takes a long search.
    prove every job in finals { is_design(brief, job.start, depth) }
    polished = run(brief, aim, finals, polishing_rounds, edit rng, edit findings.rejected_count)
    prove every each in polished { is_design(brief, each.stack, depth) }
    proof ranking.standing_for_is_transitive(brief)
    tested = polished + screened
    found = best_of_each(brief, tested)
    prove every each in found { is_design(brief, each.stack, depth) }

    prove if has_two_materials(brief) and assessment.assess never failed _ {
      found.size > 0 and has_depth(found, depth)
    }

    grandparents = parents
    parents = most_promising(aim, tested, parents_per_depth)
    prove has_no_repeats(findings.ranked + found)
    prove has_every_test(brief, findings.ranked + found)
    findings.ranked = ranked(brief, findings.ranked + found)
    if parents.is_empty() and grandparents.is_empty() { break }

    best = findings.ranked.first() else break
    has_stalled = depth - best.stack.layers.size >= fruitless_depths_allowed
    if has_stalled and best.passes(brief) { break }
  }

  findings
}

// Returns the stacks that are most worth more work, each with other materials. Those that miss
// the aim go by how much they transmit, and not by reflection. Otherwise, until a stack met the
// goal, the search would grow only those that hide their reflections by absorbing the light.
fn most_promising(aim: Aim, tested: [Assessment], count: Size) -> List<Stack> {
  claim result.size <= count and (result.is_empty() == (count == 0 or tested.is_empty()))
  claim every chosen in result {
    any each in tested { identical(chosen, each.stack) }
  }

  found = ranking.first_of_each(tested.sorted_by(each => aim.key(each)))
  losses = found.map(each => {
    if aim.is_met_by(each) {
      (false, each.worst_reflection())
    } else {
      (true, -each.least_transmission())
    }
  })

  order = List.filled_by(found.size, at => at).sorted_by(at => losses[at])
  order.first_items(count).map(at => found[at].stack)
}

spec fn fits_on(layer: Layer, stack: Stack) -> Bool {
  stack.layers.is_empty() or stack.layers[0].material.name != layer.material.name
}

// Returns the stacks that add a layer to a parent, or split a grandparent's layer with one.
fn grown(
  brief: Brief,
  parents: [Stack],
  grandparents: [Stack],
  depth: ProofOnly<Int>,
) -> List<Stack> {
  proved require every parent in parents { is_design(brief, parent, depth - 1) }
  proved require every parent in grandparents { is_design(brief, parent, depth - 2) }

  claim every made in result { is_design(brief, made, depth) }
  claim if parents.size > 0 and (depth == 1 or has_two_materials(brief)) { result.size > 0 }

  var stacks = List<Stack>()
  all_additions = brief.materials.flat_map(material => additions(brief, material))
  for tried, added in all_additions {
    invariant stacks.size > 0
      or parents.is_empty()
      or every layer in all_additions[..tried] { not fits_on(layer, parents[0]) }
    invariant every each in stacks { is_design(brief, each, depth) }

    prove is_supplied(brief, added)
    for done, parent in parents {
      invariant if done > 0 and fits_on(added, parents[0]) { stacks.size > 0 }

      for at in 0..=parent.layers.size {
        invariant if at > 0 and fits_on(added, parent) { stacks.size > 0 }

        layers = parent.layers[..at] + [added] + parent.layers[at..]
        if Stack.of(layers) is some(made) { stacks.push(made) }
      }
    }

    for parent in grandparents {
      for at, layer in parent.layers {
        half = Layer.nearest(layer.material, F64(layer.thickness) / 2.0)
        layers = parent.layers[..at] + [half, added, half] + parent.layers[at + 1..]
        if Stack.of(layers) is some(made) { stacks.push(made) }
      }
    }
  }

  stacks
}

// The layers that disturb a good stack least are a very thin one and a half wave. A quarter wave
// does most, and is what classic designs are made of.
fn additions(brief: Brief, material: Material) -> List<Layer> {
  claim result.size > 0
  claim every layer in result { identical(layer.material, material) }

  [0.0, 0.25, 0.5].map(waves => Layer.nearest(material, waves * wave_nm(brief, material)))
}

// Returns how long a wave is inside the material, on average over the brief's colors.
fn wave_nm(brief: Brief, material: Material) -> F64 {
  total_nm = brief.wavelengths_nm.sum(nm => nm / medium.covered_index(material.index, nm).n)
  total_nm / F64(brief.wavelengths_nm.size)
}

// Each stack is tuned from the thicknesses that it inherited. Some also start afresh, in case their
// parents were in a shallow valley.
fn jobs_for(take stacks: List<Stack>, fresh_tries: Size, edit rng: Rng) -> List<Job> {
  claim result.size >= (old stacks).size
  claim every job in result {
    any start in old stacks { identical(job.start, start) }
  }

  if stacks.is_empty() { return [] }

  rng.shuffle(edit stacks)
  var jobs = stacks.map(start => Job { start, spread: :nearby })
  for i in 0..fresh_tries {
    jobs.push(Job { start: stacks[i % stacks.size], spread: :anywhere })
  }

  jobs
}

// Each job has its own random numbers, so the results don't depend on the number of cores.
fn run(
  brief: Brief,
  aim: Aim,
  jobs: [Job],
  rounds: Int,
  edit rng: Rng,
  edit rejected_count: Int,
) -> List<Assessment> {
  claim if jobs.size > 0 and rounds > 0 { assessment.assess called }
  claim has_every_test(brief, result)
  claim were_tested(result)
  claim every each in result {
    any job in jobs { each.stack.has_materials_of(job.start) }
  }

  seed = rng.next()
  results = cores.map(List.filled_by(jobs.size, i => i), i => {
    var own_rng = random.stream(seed, i)
    run_one(brief, aim, jobs[i], rounds, edit own_rng)
  })

  prove every assessment.assess(_, _) returned tested {
    any each in results { each.best is some(kept) and stands_for(kept, tested, brief) }
  }

  prove every i, each in results {
    is_test_of(each.lead, jobs[i].start) and is_test_of(each.best, jobs[i].start)
  }

  rejected_count += results.sum(each => each.rejected_count)

  // The leads come first and so win any tie, which leaves the steering to the aim alone.
  leads = results.filter_map(each => each.lead)
  bests = results.filter_map(each => each.best)
  prove every each in leads {
    any job in jobs { each.stack.has_materials_of(job.start) }
  }

  prove every each in bests {
    any job in jobs { each.stack.has_materials_of(job.start) }
  }

  leads + bests
}

spec fn is_test_of(kept: Assessment?, start: Stack) -> Bool {
  if kept is some(each) {
    each.stack.has_materials_of(start)
      and any assessment.assess(_, _) returned tested { identical(each, tested) }
  }
}

// Tunes one job, and picks from its tests once for the aim and once for the brief.
fn run_one(brief: Brief, aim: Aim, job: Job, rounds: Int, edit rng: Rng) -> Outcome {
  claim if rounds > 0 { assessment.assess called }
  claim every assessment.assess(_, _) returned tested {
    result.best is some(kept) and stands_for(kept, tested, brief)
  }

  claim is_test_of(result.lead, job.start) and is_test_of(result.best, job.start)

  tuned = tuning.tune(brief, aim, job.start, job.spread, rounds, edit rng)
  Outcome {
    lead: tuned.tests.min_by(each => aim.key(each)),
    best: tuned.tests.min_by(each => rank_key(each, brief)),
    rejected_count: tuned.rejected_count,
  }
}
