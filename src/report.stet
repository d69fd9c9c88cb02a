// Chooses which stacks to show, and words the report.
import unicode
import ./assessment { Assessment }
import ./brief { Brief, Count, nanometers }
import ./control
import ./goals
import ./ranking
import ./search { Findings }
import ./stack { Stack }
import ./standings { Standings }

// What one report has to say, whether its stacks were found or given.
pub type Contents { listed: List<Listed>, summary: Text }

data Listed {
  rank: Int,  // from 1
  tested: Assessment,
  remark: Text?,               // for the end of its headline
  before: Assessment? = none,  // the stack as it was given, if it has been retuned
}

pub fn Contents.has_pass(self, brief: Brief) -> Bool {
  @listed.any(each => each.tested.passes(brief))
}

// No stack that passes has fewer layers, or as few and a better rank.
spec fn is_simplest_pass(ranked: [Assessment], at: Int, brief: Brief) -> Bool {
  0 <= at < ranked.size and ranked[at].passes(brief) and every rank, other in ranked {
    if other.passes(brief) {
      ranked[at].stack.layers.size < other.stack.layers.size
        or (ranked[at].stack.layers.size == other.stack.layers.size and at <= rank)
    }
  }
}

// Returns the positions of the best `top` stacks. If a stack with fewer layers than those passes
// too, the simplest such one follows, since it's the cheapest to make.
fn shortlist(ranked: [Assessment], top: Count, brief: Brief) -> List<Int> {
  claim min(top, ranked.size) <= result.size <= top + 1
  claim every i, at in result {
    at < ranked.size
      and if i < top { at == i } else { at >= top and is_simplest_pass(ranked, at, brief) }
  }

  claim if ranked.any(each => each.passes(brief)) {
    any at in result { is_simplest_pass(ranked, at, brief) }
  }

  // No stack is hidden that beats one of those that are shown as the best.
  claim if ranking.is_ranked(brief, ranked) {
    every hidden, other in ranked {
      result.has(hidden)
        or every at in result.first_items(top) { ranking.is_no_worse(ranked[at], other, brief) }
    }
  }

  var shown = List.filled_by(min(top, ranked.size), i => i)
  simplest = ranked.find_min_by(each => (not each.passes(brief), each.stack.layers.size))
  if simplest is some(at) and at >= top and ranked[at].passes(brief) { shown.push(at) }
  prove every i in 0..min(top, ranked.size) { shown[i] == i and shown.has(i) }
  prove if simplest is some(at) and ranked.any(each => each.passes(brief)) {
    is_simplest_pass(ranked, at, brief) and shown[min(at, top)] == at
  }

  shown
}

// A search's report has its shortlist.
pub fn of_search(brief: Brief, findings: Findings, top: Count) -> Contents {
  spec shown = shortlist(findings.ranked, top, brief)

  claim result.listed.size == shown.size
  claim every i, each in result.listed { identical(each.tested, findings.ranked[shown[i]]) }
  claim result.has_pass(brief) == findings.ranked.any(each => each.passes(brief))

  listed = shortlist(findings.ranked, top, brief).map(at => {
    remark: Text? = if at >= top { "the simplest that passes" } else { none }
    Listed { rank: at + 1, tested: findings.ranked[at], remark }
  })

  passing = findings.ranked.count(each => each.passes(brief))
  var summary = "Passed: {passing} of {findings.ranked.size.with_noun("stack", "stacks")} found.\n"
  if findings.rejected_count > 0 {
    rejected = findings.rejected_count.with_noun("calculation", "calculations")
    summary += "Rejected: {rejected} that created light or overflowed.\n"
  }

  Contents { listed, summary }
}

// The designer's own stacks are all shown.
pub fn of_given(brief: Brief, given: Standings) -> Contents {
  claim result.listed.size == given.ranked.size
  claim every at, each in result.listed { identical(each.tested, given.ranked[at].tested) }
  claim result.has_pass(brief) == given.ranked.any(each => each.tested.passes(brief))

  listed = List.filled_by(given.ranked.size, at => {
    entry = given.ranked[at]
    Listed { rank: at + 1, tested: entry.tested, remark: entry.name, before: entry.before }
  })

  passing = given.ranked.count(each => each.tested.passes(brief))
  count = given.ranked.size + given.rejected.size
  var summary = "Passed: {passing} of {count.with_noun("stack", "stacks")} given.\n"
  for name in given.rejected { summary += "Rejected: {name} created light or overflowed.\n" }

  Contents { listed, summary }
}

pub spec fn has_said_pass() -> Bool {
  any headline returned line { line.starts_with("PASS") }
}

pub fn text(brief: Brief, bare: Assessment?, contents: Contents) -> Text {
  spec listed = contents.listed

  // Each stack gets its headline and its details, in turn.
  claim headline.calls.size == listed.size and details.calls.size == listed.size
  claim before headline(given, tested) {
    identical(given, brief) and identical(tested, listed[headline.calls.size].tested)
  }

  claim before details(given, tested) {
    identical(given, brief) and identical(tested, listed[details.calls.size].tested)
  }

  claim every headline returned line { result.contains(line) }
  claim every details returned block {
    every line in block.lines() { result.contains(line) }
  }

  claim has_said_pass() == contents.has_pass(brief)

  var out = introduction(brief, bare)
  for at, each in contents.listed {
    invariant headline.calls.size == at and details.calls.size == at
    invariant every headline returned said { out.contains(said) }
    invariant every details returned block {
      every said in block.lines() { out.contains(said) }
    }

    invariant has_said_pass() == any i in 0..at { listed[i].tested.passes(brief) }

    remark = if each.remark is some(words) { " ({words})" } else { "" }
    out += "\n#{each.rank} {headline(brief, each.tested)}{remark}\n"
    out += indented(details(brief, each.tested))
    if each.before is some(before) { out += indented(before_retuning(before)) }
  }

  out += "\n{contents.summary}"
  out
}

// `bare` is none if even the uncoated glass couldn't be calculated.
fn introduction(brief: Brief, bare: Assessment?) -> Text {
  colors = brief.wavelengths_nm.size.with_noun("color", "colors")
  angles = brief.angles_deg.size.with_noun("angle", "angles")
  var out = "Goal: at most {brief.max_reflection_percent}% reflected"
  if brief.min_transmission_percent is some(goal) { out += " and at least {goal}% transmitted" }
  out += ", for {colors} at {angles}, "
  out += "with each layer off by up to {nanometers(brief.tolerance_nm)}.\n"
  if bare is some(glass) {
    out += "Bare glass reflects up to {reflection(glass.worst_reflection())}.\n"
  }

  out
}

fn indented(block: Str) -> Text {
  claim every line in block.lines() { result.contains(line) }

  var out = ""
  for at, line in block.lines() {
    invariant every done in block.lines()[..at] { out.contains(done) }

    out += "  {line}\n"
  }

  out
}

fn headline(brief: Brief, tested: Assessment) -> Text {
  claim result.starts_with("PASS")
    == every trial in tested.trials { goals.meets_goals(trial.peak, brief) }

  verdict = if tested.passes(brief) { "PASS" } else { "FAIL" }
  layers = tested.stack.layers.size.with_noun("layer", "layers")
  "{verdict}: {layers}, {reflection(tested.worst_reflection())} at worst"
}

fn details(brief: Brief, tested: Assessment) -> Text {
  peak = tested.worst().peak
  remark = if tested.is_too_dark(brief) { " (below the goal)" } else { "" }
  var out = layer_table(tested)
  out += "Variations tested:        {tested.trials.size}\n"
  out += "Worst sampled reflection: {reflection(peak.reflected)} at {light(brief, tested.stack, peak.sample)}\n"
  out += "With exact thicknesses:   {reflection(tested.exact_reflection())}\n"
  out += "Least transmission:       {transmission(tested.least_transmission())}{remark}\n"
  out += "Closest control:          {closest_control(brief, tested)}\n"
  out
}

fn before_retuning(given: Assessment) -> Text {
  thicknesses = given.stack.layers.map(layer => "{layer.thickness.text().without_trailing_zeros()}")
  worst = reflection(given.worst_reflection())
  "Before retuning:          {thicknesses.join(", ")} nm, {worst} at worst\n"
}

fn light(brief: Brief, stack: Stack, sample: Size) -> Text {
  ray = assessment.rays_for(brief, stack)[sample / 2]
  if ray.angle_deg == 0.0 { return "{ray.wavelength_nm} nm, head on" }

  polarization = if sample % 2 == 0 { "s" } else { "p" }
  "{ray.wavelength_nm} nm, {ray.angle_deg} degrees, {polarization}-polarized"
}

fn layer_table(tested: Assessment) -> Text {
  var rows: List<List<Text>> = [
    ["Layer", "Material", "Thickness", "Steps", "Off alone", "In worst case"],
  ]
  for i, layer in tested.stack.layers {
    rows.push([
      "{i + 1}",
      layer.material.name,
      nanometers(layer.thickness),
      "{layer.thickness.units / layer.material.step_nm.units}",
      reflection(tested.off_alone(i).reflected),
      tested.worst().variation[i].name,
    ])
  }

  unicode.format_table(rows, [:right, :left, :right, :right, :right, :left])
}

fn closest_control(brief: Brief, tested: Assessment) -> Text {
  if brief.tolerance_nm == 0 { return "none, since the tolerance is 0" }

  critical = control.critical_layer(tested, brief) else panic("no empty stack is found or accepted")
  remark = if tested.is_only_too_dark(brief) { ", for transmission" } else { "" }
  "layer {critical + 1} ({tested.stack.layers[critical].material.name}){remark}"
}

// Figures are rounded against the design, so that one that just fails doesn't look as if it
// passed. This much is ignored first, in thousandths of a percent, or 4% might print as 4.001%.
const rounding_noise = 1e-9

fn reflection(share: F64) -> Text { percent((share * 1e5 - rounding_noise).ceil()) }
fn transmission(share: F64) -> Text { percent((share * 1e5 + rounding_noise).floor()) }

// A share that's within numerical tolerance below 0 is shown as 0.
fn percent(thousandths: F64) -> Text {
  "{(if thousandths > 0.0 { thousandths / 1000.0 } else { 0.0 }).to_fixed(3)}%"
}
