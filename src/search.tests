import sim
import ./optics { Optics }
import ./samples

fn names(found: Assessment) -> Text {
  found.stack.layers.map(layer => layer.material.name).join(" ")
}

test "the search finds the best of all the stacks in a small world" {
  set_time_limit(120s)
  var wanted = Brief { ..samples.small(), max_layers: 3, tolerance_nm: each(0, 6) }
  for edit material in wanted.materials { material.step_nm = 15 }

  sequences: List<List<Str>> = [
    ["MgF2"],
    ["ZrO2"],
    ["MgF2", "ZrO2"],
    ["ZrO2", "MgF2"],
    ["MgF2", "ZrO2", "MgF2"],
    ["ZrO2", "MgF2", "ZrO2"],
  ]
  best = sequences.map(sequence => samples.least_possible(wanted, sequence)).sorted()
  findings = search(wanted, 0)
  expect findings.ranked.map(each => each.worst_reflection()) == best
  expect findings.rejected_count == 0
}

test "each sequence is listed once, within the limit on layers" {
  expect search(samples.small(), 0).ranked.map(names).sorted()
    == ["MgF2", "MgF2 ZrO2", "ZrO2", "ZrO2 MgF2"]
}

test "one material makes one layer, however many are allowed" {
  var wanted = Brief { ..samples.small(), max_layers: 12 }
  wanted.materials = [wanted.materials[0]]
  expect search(wanted, 0).ranked.map(names) == ["MgF2"]
}

test "the search ends when more layers stop helping a pass, and a tie goes to the fewest" {
  set_time_limit(120s)

  // Layers of air reflect nothing in air, so every stack ties.
  var wanted = Brief { ..samples.small(), max_layers: 12, glass: [medium.IndexRow { n: 1.0 }] }
  wanted.wavelengths_nm = [550.0]
  wanted.angles_deg = [0.0]
  for edit material in wanted.materials { material.index = Frozen.of(wanted.glass) }
  expect search(wanted, 0).ranked.map(each => each.stack.layers.size) == [1, 1, 2, 2, 3, 3, 4, 4]
}

test "a material whose calculation always breaks down is left out" {
  var wanted = Brief { ..samples.small(), max_layers: each(2, 12) }
  wanted.materials[1].index = Frozen.of([medium.IndexRow { n: 2.0, k: 1e6 }])
  findings = search(wanted, 0)
  expect findings.ranked.map(names) == ["MgF2"] and findings.rejected_count > 0
}

test "a stack that was tested is listed even if it wasn't a finalist" {
  var wanted = Brief { ..samples.small(), max_layers: 1 }
  fluoride = wanted.materials[0]
  wanted.materials = List.filled_by(14, i => {
    Material {
      ..fluoride,
      name: "{i}",
      index: Frozen.of([medium.IndexRow { n: 1.3 + F64(i) / 100.0 }]),
    }
  })

  expect search(wanted, 0).ranked.map(names) == List.filled_by(14, i => "{i}")
}

test "five layers are found to pass, though two, three and four do worse than one" {
  set_time_limit(120s)
  wanted = Brief {
    glass: [medium.IndexRow { n: 1.46 }],
    materials: [samples.clear("low", 1.38, max_nm: 60), samples.clear("high", 2.0, max_nm: 60)],
    wavelengths_nm: [450.0, 550.0, 650.0],
    angles_deg: [0.0],
    tolerance_nm: 1,
    max_reflection_percent: 1.5,
    max_layers: 5,
  }

  passing = search(wanted, 0).ranked.filter(each => each.passes(wanted))
  expect passing.map(names) == ["high low high low high"]
}

test "a layer of the glass's own material isn't ranked as an improvement" {
  wanted = Brief {
    ..samples.small(),
    glass: [medium.IndexRow { n: 1.46 }],
    materials: [samples.clear("MgF2", 1.38), samples.clear("SiO2", 1.46)],
  }

  expect search(wanted, 0).ranked.first_items(2).map(names) == ["MgF2", "MgF2 SiO2"]
}

test "rows that no color falls among change nothing" {
  set_time_limit(120s)

  // With steps this fine, a search that starts anywhere else ends somewhere else.
  var wanted = Brief { ..samples.small(), angles_deg: [0.0], max_layers: 1 }
  wanted.materials = [Material { ..wanted.materials[1], step_nm: 0.001, max_nm: 5000 }]
  used = wanted.materials[0].index.value
  expected = search(wanted, 0).ranked[0].stack.thicknesses_nm()

  n = each(0.1, 6.5)
  for below in 0..=4 {
    for above in 0..=4 {
      rows = rows_from(100, below, n) + used + rows_from(2000, above, n)
      wanted.materials[0].index = Frozen.of(rows)
      expect search(wanted, 0).ranked[0].stack.thicknesses_nm() == expected
    }
  }
}

fn rows_from(first_nm: Int, count: Size, n: F64) -> List<medium.IndexRow> {
  List.filled_by(count, i => medium.IndexRow { nm: F64(first_nm + i), n })
}

fn bytes_to_search(row_count: Int) -> Int {
  var wanted = Brief {
    ..samples.small(),
    wavelengths_nm: [400.0],
    angles_deg: [0.0],
    max_layers: 3,
  }

  wanted.glass = samples.measured_table(1.52, row_count)
  wanted.materials[0].index = Frozen.of(samples.measured_table(1.38, row_count))
  wanted.materials[1].index = Frozen.of(samples.measured_table(2.1, row_count))
  sim.bytes_allocated(() => { expect search(wanted, 0).ranked.size == 6 })
}

test "longer index tables don't cost the search even a byte for each row" {
  set_time_limit(120s)
  _ = bytes_to_search(2)  // A test's first search allocates extra, whatever its tables.
  expect bytes_to_search(20_000) - bytes_to_search(2) < 20_000
}

test "dark materials don't crowd out a clear stack that needs more layers to meet the goal" {
  set_time_limit(120s)
  var wanted = Brief { ..samples.hazy(99.6), angles_deg: [0.0], max_layers: 3 }
  wanted.materials = [
    samples.clear("MgF2", 1.38),
    samples.clear("Al2O3", 1.63),
    samples.clear("ZrO2", 2.1),
  ]
  for n in [1.15, 1.2, 1.25, 1.3] {
    wanted.materials.push(samples.absorbing("soot {n}", n, 0.05))
  }

  for edit material in wanted.materials { material.min_nm = 50 }

  best = search(wanted, 0).ranked[0]
  expect best.passes(wanted) and names(best) == "MgF2 ZrO2 Al2O3"
}

type Absorption = Int where 0 <= it <= 50  // in thousandths

test "a goal for transmission never hides a stack that's found without it" (
  absorptions: [Absorption; 2],
  seed: Int,
) {
  set_time_limit(120s)
  expect_nothing_hidden(absorptions, seed, 1)
}

test "a pass is found though heading for the goal for transmission misses it" {
  set_time_limit(120s)
  expect_nothing_hidden([4, 11], 6, fresh_tries_per_depth)
}

fn expect_nothing_hidden(absorptions: [Absorption; 2], seed: Int, fresh_tries: Size) {
  // With steps this fine, a search that goes another way ends at other thicknesses.
  var wanted = Brief { ..samples.small(), angles_deg: [0.0], wavelengths_nm: [450.0, 650.0] }
  wanted.materials = List.filled_by(2, i => {
    material = samples.absorbing("{i}", [1.38, 2.1][i], F64(absorptions[i]) / 1000.0)
    Material { ..material, step_nm: 0.01 }
  })

  // The goals are the hardest that one of the ranked stacks meets.
  for known in search(wanted, seed, fresh_tries).ranked.first_items(2) {
    both = Brief {
      ..wanted,
      max_reflection_percent: 100.0 * known.worst_reflection(),
      min_transmission_percent: 100.0 * known.least_transmission(),
    }

    expect known.passes(both) and search(both, seed, fresh_tries).ranked[0].passes(both)
  }
}

test "the aim chooses what's tested, and the brief which of those is best" {
  no_goal = samples.hazy(none)
  job = Job { start: samples.alternating(no_goal, [20.0, 80.0, 20.0]), spread: :anywhere }
  seed = each(0..4)
  var rng = random.new(seed), same_rng = random.new(seed)
  alone = run_one(no_goal, Aim {}, job, 8, edit rng)
  call_count = Optics.shine.calls.size

  wanted = samples.hazy(97.0)
  outcome = run_one(wanted, Aim {}, job, 8, edit same_rng)
  copies = Optics.shine.calls.map(call => call.args.copies)
  expect copies[call_count..] == copies[..call_count]

  (some(lead), some(best)) = (outcome.lead, outcome.best) else panic("no light is made")
  expect lead.stack.thicknesses_nm() == alone.best?.stack.thicknesses_nm()
  expect rank_key(best, wanted) <= rank_key(lead, wanted)
}
