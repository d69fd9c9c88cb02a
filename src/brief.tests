import ./samples

// Returns the complaint about the small brief, once `from` is replaced in it.
fn complaint(from: Str, to: Str) -> Text {
  _ = parse(samples.small_json.replace(from, to)) catch e { return e.message }
  "accepted"
}

test "a brief is read, with air as its default surroundings" {
  brief = samples.small()
  expect brief.ambient_n == 1.0 and brief.tolerance_nm == 2
  expect brief.materials[1].name == "ZrO2" and brief.materials[1].step_nm == 7.5
}

test "a number out of range is refused, with its place" {
  expect complaint(`"k": 0.001`, `"k": -0.001`)
    == `"materials[1].index[0].k": must be 0 or more, since a negative k would create light`
  expect complaint("[0, 20]", "[0, 90]") == `"angles_deg[1]": must be at least 0 and below 90`
  expect complaint("[500, 600]", "[]") == `"wavelengths_nm": can't be empty`
  expect complaint("1.52", "0") == `"glass[0].n": must be above 0`
  expect complaint("1.52", "1e999").starts_with(`"glass[0].n"`)
  expect complaint(`"step_nm": 5`, `"step_nm": 0`) == `"materials[0].step_nm": must be above 0`
  expect complaint(`"step_nm": 5`, `"step_nm": 0.0001`).starts_with(`"materials[0].step_nm"`)
  expect complaint(`"tolerance_nm": 2`, `"tolerance_nm": -2`) == `"tolerance_nm": must be 0 or more`
  expect complaint(`"max_layers": 2`, `"max_layers": 0`).starts_with(`"max_layers"`)
}

fn complaint_at_depth(max_layers: Str) -> Text {
  complaint(`"max_layers": 2`, `"max_layers": ` + max_layers)
}

test "max_layers is from 1 to 12" {
  expect complaint_at_depth("{each(1..=12)}") == "accepted"
  expect complaint_at_depth(each("0", "13", "1000")) == `"max_layers": must be 1 to 12`
}

test "the limit on layers is named however a larger number is written" {
  message = complaint_at_depth(each("99999999999999999999", "1e3", "13.0", "12.5"))
  expect message.starts_with(`"max_layers": `) and message.ends_with(" (the limit is 12)")
}

test "a material that the factory can't lay down is refused" {
  expect complaint(`"max_nm": 150`, each(`"max_nm": 14`, `"max_nm": 5`))
    == `"materials[0]": has no whole number of steps from min_nm to max_nm`
  expect complaint(`"max_nm": 150`, `"max_nm": 15`) == "accepted"
}

test "a brief that contradicts itself is refused" {
  expect complaint("ZrO2", "MgF2") == "two materials are named MgF2"
  expect complaint("[500, 600]", "[500, 701]") == "the index table of ZrO2 doesn't cover 701 nm"
  expect complaint(`"n": 1.52`, `"nm": 500, "n": 1.52`)
    == "the index table of the glass doesn't cover 600 nm"
}

test "a name that could forge a line of the report is refused" {
  expect complaint("ZrO2", each(" ", `a\n#1 PASS`, `\u001b[2J`))
    == `"materials[1].name": can't be blank or have control characters`
}

test "a misspelled field isn't skipped" {
  expect complaint(`"k"`, `"K"`)
    == `"materials[1].index[0]": line 7: K isn't allowed here. Did you mean k?`
}

test "a damaged brief is read or refused, and never panics" (position: u16, new_byte: u8?) {
  var source = copy samples.small_json.bytes
  at = Int(position) % source.size
  if new_byte is some(byte) { source[at] = byte } else { source.truncate(at) }
  _ = parse(source) catch e { expect not e.message.is_empty() }
}

test "two names that the report would print alike are one name" {
  expect complaint("ZrO2", each("MgF2 ", " MgF2", `MgF2\u00a0`)) == "two materials are named MgF2"

  accents = samples.small_json.replace("MgF2", `c\u00e9rine`).replace("ZrO2", `ce\u0301rine`)
  expect parse(accents) fails InvalidBrief { message: "two materials are named cérine" }

  // Case shows, and matters in a formula.
  expect complaint("ZrO2", "MGF2") == "accepted"
}

fn complaint_at_goal(percent: Str) -> Text {
  complaint(`"max_layers"`, `"min_transmission_percent": ` + percent + `, "max_layers"`)
}

test "the goal for transmission is optional, and is a number from 0 to 100" {
  expect samples.small().min_transmission_percent is none
  expect complaint_at_goal(each("0", "96.5", "100", "null")) == "accepted"
  for percent in ["-0.001", "100.5"] {
    expect complaint_at_goal(percent) == `"min_transmission_percent": must be 0 to 100`
  }

  for other in [`"96"`, `"high"`, `""`, `"NaN"`, "true", "[96]", "1e999"] {
    expect complaint_at_goal(other).starts_with(`"min_transmission_percent": `)
  }
}
