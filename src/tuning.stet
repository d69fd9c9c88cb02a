// Adjusts the thicknesses of one sequence of materials, by differential evolution or by walking
// downhill.
//
// Testing every variation of every candidate would be slow, so candidates are scored on a few
// probes. After each round the leader gets the full test, and the variation that hurt it most
// becomes another probe. No score leaves this module, so only full tests are ever reported.
//
// One call settles in one valley, which may not be the deepest, so make several.
import random { Rng }
import ./aim { Aim }
import ./assessment { Assessment }
import ./brief { Brief, Material, Percent }
import ./energy
import ./medium
import ./optics { Optics, Ray }
import ./stack { Stack }
import ./variations { Variation }

const generations_per_round = 8
const crossover_rate = 0.9
const longest_stride = 4096  // in steps

// Whether to improve on the starting thicknesses, or to look for a different valley.
pub type Spread = nearby | anywhere

pub data Tuned {
  tests: List<Assessment>,  // in the order that they were made, without those that were rejected
  rejected_count: Int,      // calculations that created light, even of the same stack
}

// How candidates that miss the aim are compared: by how far they are from it, given its goal for
// transmission, or by their reflection alone.
type Heading = to_transmission(Percent) | to_least_reflection

// Whether a candidate misses the aim, and then its worst reflection, or what the heading goes by.
// The lower score is the better.
type Score = (Bool, F64)

// The wishes aren't rounded, so that small moves can add up, but the score is for rounded ones.
data Candidate { wishes_nm: List<F64>, score: Score }

pub type Scorer {
  brief: read Brief,  // for its light and its tolerance, and never its goals
  aim: Aim,
  start: read Stack,
  rays: List<Ray>,
  probes: List<Variation>,
  rejected_count: Int = 0,
}

pub fn Scorer.new(brief: Brief, aim: Aim, start: Stack, take probes: List<Variation>) -> Scorer {
  Scorer { brief, aim, start, rays: assessment.rays_for(brief, start), probes }
}

// These are all the full tests that were made and no others, and each has the start's materials.
spec fn are_the_tests(tests: [Assessment], start: Stack) -> Bool {
  (every assessment.assess(_, _) returned tested {
    any each in tests { identical(each, tested) }
  })
    and every each in tests {
      each.stack.has_materials_of(start)
        and each.stack.material_names() == start.material_names()
        and any assessment.assess(_, _) returned tested { identical(each, tested) }
    }
}

// The aim decides which thicknesses are tested, and the caller chooses among them.
pub fn tune(
  brief: Brief,
  aim: Aim,
  start: Stack,
  spread: Spread,
  rounds: Int,
  edit rng: Rng,
) -> Tuned {
  claim if rounds > 0 { assessment.assess called }
  claim before assessment.assess(given, _) { identical(given, brief) }
  claim are_the_tests(result.tests, start)

  var scorer = Scorer(brief, aim, start, variations.all_alike(start.layers.size))
  var tests = List<Assessment>()

  // Thicknesses that transmit enough may be few, and far from those that reflect least. So one
  // attempt heads for them, and only if that misses the aim does another go by reflection.
  if aim.min_transmission_percent is some(goal) {
    tests = attempt(:to_transmission(goal), spread, rounds, edit scorer, edit rng)
  }

  if not tests.any(each => aim.is_met_by(each)) {
    tests.append(attempt(:to_least_reflection, spread, rounds, edit scorer, edit rng))
  }

  Tuned { tests, rejected_count: scorer.rejected_count }
}

// Evolves a new population, and gives its leader a full test after each round.
fn attempt(
  heading: Heading,
  spread: Spread,
  rounds: Int,
  edit scorer: Scorer,
  edit rng: Rng,
) -> List<Assessment> {
  claim if rounds > 0 { assessment.assess called }
  claim are_the_tests(result, old scorer.start)

  var tests = List<Assessment>()
  var population = scorer.score(first_wishes(scorer.brief, scorer.start, spread, edit rng), heading)
  for round in 0..rounds {
    invariant if round > 0 { assessment.assess called }

    // Each test so far is kept, and nothing else is.
    invariant are_the_tests(tests, scorer.start)

    for _ in 0..generations_per_round { evolve(edit population, heading, edit scorer, edit rng) }

    leader = population.min_by(each => each.score) else panic("the population is never empty")
    tested = assessment.assess(scorer.brief, scorer.start.resized(leader.wishes_nm)) catch _ {
      scorer.rejected_count += 1
      continue
    }

    if scorer.learn_from(tested) {
      population = scorer.score(population.map(each => each.wishes_nm), heading)
    }

    tests.push(tested)
  }

  tests
}

fn first_wishes(brief: Brief, start: Stack, spread: Spread, edit rng: Rng) -> List<List<F64>> {
  longest_nm = brief.wavelengths_nm.max() else panic("a brief has a wavelength")
  waves_nm =
    start.layers.map(layer => longest_nm / medium.covered_index(layer.material.index, longest_nm).n)
  var all = List<List<F64>>()
  if spread is :nearby { all.push(start.thicknesses_nm()) }
  while all.size < 12 + 3 * start.layers.size {
    all.push(
      List.filled_by(
        start.layers.size,
        i => random_wish(start.layers[i], spread, waves_nm[i], edit rng),
      )
    )
  }

  all
}

fn random_wish(layer: stack.Layer, spread: Spread, wave_nm: F64, edit rng: Rng) -> F64 {
  material = layer.material

  // A layer's effect repeats with each half wave, and the thinnest repeat suits the most colors. A
  // much thicker one could only win by fitting between the sampled wavelengths, so none starts
  // there.
  period = max(wave_nm / 2.0, 4.0 * F64(material.step_nm))
  reach = min(period, F64(material.max_nm - material.min_nm))
  match spread {
    :nearby => within_limits(material, F64(layer.thickness) + 0.3 * reach * (rng.float() - 0.5))
    :anywhere => F64(material.min_nm) + reach * rng.float()
  }
}

// Each candidate has one child, which replaces it unless it's worse.
fn evolve(edit population: List<Candidate>, heading: Heading, edit scorer: Scorer, edit rng: Rng) {
  population.sort_by(each => each.score)
  wishes = population.map(parent => child_of(parent, population, scorer.start, edit rng))
  for i, child in take scorer.score(wishes, heading) {
    if child.score <= population[i].score { population[i] = child }
  }
}

// Moves toward one of the best quarter, and by the difference between two others.
fn child_of(parent: Candidate, ranked: [Candidate], start: Stack, edit rng: Rng) -> List<F64> {
  target = ranked[rng.below(ranked.size / 4)].wishes_nm
  from = ranked[rng.below(ranked.size)].wishes_nm
  to = ranked[rng.below(ranked.size)].wishes_nm
  stride = 0.5 + 0.5 * rng.float()
  List.filled_by(start.layers.size, i => {
    wish = parent.wishes_nm[i]
    if not rng.chance(crossover_rate) { return wish }
    within_limits(start.layers[i].material, wish + stride * (target[i] - wish + to[i] - from[i]))
  })
}

fn within_limits(material: Material, wish_nm: F64) -> F64 {
  wish_nm.clamp(F64(material.min_nm), F64(material.max_nm))
}

// A pattern search, which ends where no single step lowers the score. Returns the thicknesses
// there, which have yet to get a full test.
pub fn Scorer.walk_down(edit self, from_nm: [F64]) -> List<F64> {
  var trail = @score([copy from_nm], :to_least_reflection), stride = 1
  while stride > 0 {
    next = @score(moves_from(trail, @start, stride), :to_least_reflection)
        .min_by(each => each.score)
      else panic("every layer has a move")
    if next.score < trail[trail.size - 1].score {
      trail.push(next)
      stride = min(2 * stride, longest_stride)
    } else {
      stride /= 2
    }
  }

  trail[trail.size - 1].wishes_nm
}

// Each layer moves alone, by `stride` steps. That would only zigzag down a narrow valley, so the
// other moves repeat the last 2, 4, 8 or more at once.
fn moves_from(trail: [Candidate], start: Stack, stride: Int) -> List<List<F64>> {
  here = trail[trail.size - 1].wishes_nm
  var moves = List<List<F64>>()
  for at, layer in start.layers {
    for steps in [-stride, stride] {
      change_nm = F64(steps) * F64(layer.material.step_nm)
      moves.push(shifted(here, start, i => if i == at { change_nm } else { 0.0 }))
    }
  }

  var count = 2
  while count < trail.size {
    earlier = trail[trail.size - 1 - count].wishes_nm
    moves.push(shifted(here, start, i => here[i] - earlier[i]))
    count *= 2
  }

  moves
}

fn shifted(wishes_nm: [F64], start: Stack, change_nm: fn(Int) -> F64) -> List<F64> {
  List.filled_by(
    wishes_nm.size,
    i => within_limits(start.layers[i].material, wishes_nm[i] + change_nm(i)),
  )
}

// Adds the probes that it takes to score this stack as its full test did. Returns false if there
// were none to add.
pub fn Scorer.learn_from(edit self, tested: Assessment) -> Bool {
  known_count = @probes.size
  @probes.push_unique(tested.worst().variation)
  if not @aim.transmits_enough(tested) { @probes.push_unique(tested.darkest().variation) }

  @probes.size > known_count
}

// Scores each set of wishes by its worst figures over the probes, in one call of the C.
fn Scorer.score(edit self, take all_wishes: List<List<F64>>, heading: Heading) -> List<Candidate> {
  var copies = List<List<F64>>()
  for wishes_nm in all_wishes {
    rounded = List.filled_by(wishes_nm.size, i => {
      F64(stack.nearest_thickness(@start.layers[i].material, wishes_nm[i]))
    })

    for probe in @probes {
      copies.push(variations.perturbed(rounded, probe, @brief.tolerance_nm))
    }
  }

  answers = Optics.shine(@rays, copies)
  var scored = List<Candidate>()
  for i, wishes_nm in take all_wishes {
    score = @score_of(answers[i * @probes.size..(i + 1) * @probes.size], heading) catch _ {
      @rejected_count += 1
      (true, F64.infinity())
    }

    scored.push(Candidate { wishes_nm, score })
  }

  scored
}

fn Scorer.score_of(self, answers: [List<optics.Light>], heading: Heading) -> Score {
  var reflected = 0.0, transmitted = F64.infinity()
  for lights in answers {
    peak = energy.peak_of(lights)
    reflected = max(reflected, peak.reflected)
    transmitted = min(transmitted, peak.least_transmitted)
  }

  if @aim.allows(reflected, transmitted) { return (false, reflected) }

  match heading {
    :to_transmission(goal) =>
      (true, max(goal / 100.0 - transmitted, reflected - @aim.most_reflected))
    :to_least_reflection => (true, reflected)
  }
}
