import ./samples

const two_stacks = `[{"name": "Old", "layers": [{"material": "MgF2", "nm": 100}]},`
  + ` {"name": "Line A", "layers": [{"material": "MgF2", "nm": 125},`
  + ` {"material": "ZrO2", "nm": 22.5, "fixed": true}]}]`

fn complaint_about(source: Str) -> Text {
  _ = parse(source, samples.small()) catch e { return e.message }
  "accepted"
}

// Returns the complaint about the two stacks, once `from` is replaced in them.
fn complaint(from: Str, to: Str) -> Text { complaint_about(two_stacks.replace(from, to)) }

test "stacks are read in order, and a layer is fixed only if it says so" {
  given = parse(two_stacks.replace("22.5", each("22.5", "22.50000", "2.25e1")), samples.small())
  expect given.map(each => "{each.name}") == ["Old", "Line A"]
  expect given.map(each => each.stack.material_names()) == [["MgF2"], ["MgF2", "ZrO2"]]
  expect given.map(each => each.stack.thicknesses_nm()) == [[100.0], [125.0, 22.5]]
  expect given.map(each => each.is_fixed) == [[false], [false, true]]
}

test "a thickness that can't be made is refused, with the nearest that can" {
  (nm, nearest) = each(
    ("23", "22.5"),
    ("29", "30"),
    ("22.5001", "22.5"),
    ("22.500000000000000000001", "22.5"),
    ("7.5", "15"),
    ("0", "15"),
    ("-15", "15"),
    ("160", "157.5"),
    ("165", "157.5"),
    ("1e30", "157.5"),
  )
  expect complaint("22.5", nm)
    == "stack \"Line A\", layer 2: ZrO2 can't be {nm} nm (steps of 7.5 nm, from 15 nm to 160 nm). "
      + "The nearest allowed is {nearest} nm"
  expect complaint("22.5", nearest) == "accepted"
}

test "a stack that the brief doesn't allow is refused" {
  expect complaint("ZrO2", "zro2")
    == `stack "Line A", layer 2: the brief has no material named zro2`
  expect complaint(`"ZrO2", "nm": 22.5`, `" MgF2", "nm": 20`)
    == `stack "Line A", layer 2: is MgF2, and so is its neighbor, layer 1`
  expect complaint("true}", `true}, {"material": "MgF2", "nm": 50}`)
    == `stack "Line A", layer 3: max_layers is 2`
}

test "an empty list or stack is refused" {
  expect complaint_about("[]") == "the list of stacks is empty"
  expect complaint(`{"material": "MgF2", "nm": 100}`, "") == `stack "Old": has no layers`
}

test "a field that's unknown, repeated, missing or mistyped is refused, with its place" {
  layer = `stack "Line A", layer 2: `
  expect complaint("fixed", "fixd") == layer + `"fixd" isn't allowed here. Did you mean fixed?`
  expect complaint("true", `true, "nm": 30`) == layer + "has a field twice"
  expect complaint(`"nm": 22.5,`, "") == layer + `"nm" is needed`
  expect complaint("22.5", each(`"22.5"`, "[]")) == layer + `"nm" must be a number`
  expect complaint("true", "1") == layer + `"fixed" must be true or false`
  expect complaint(`{"name": "Old"`, `{"cost": 1, "name": "Old"`)
    == `stack "Old": "cost" isn't allowed here`
  expect complaint(`"Old"`, `"Old", "name": "Old"`) == `stack "Old": has a field twice`
  expect complaint(`"name": "Line A",`, "") == `stack 2: "name" is needed`
  expect complaint_about("[3]") == "stack 1: must be an object"
  expect complaint_about(`{}`) == "must be a list of stacks"
}

test "names are checked and matched as materials' names are" {
  expect complaint("Line A", each("", " ", `a\n#1 PASS`, `\u001b[2J`))
    == `stack 2: "name" can't be blank or have control characters`
  expect complaint("Line A", each("Old", " Old", `Old\u00a0`)) == "two stacks are named Old"
  expect complaint("Line A", "OLD") == "accepted"
  expect complaint_about(two_stacks.replace("Old", `\u00e9`).replace("Line A", `e\u0301`))
    == "two stacks are named é"

  var wanted = samples.small()
  wanted.materials[1].name = "cérine "
  given = parse(two_stacks.replace("ZrO2", ` ce\u0301rine`), wanted)
  expect given[1].stack.material_names() == ["MgF2", "cérine "]
}

test "a damaged file is read or refused, and never panics" (position: u16, new_byte: u8?) {
  var source = copy two_stacks.bytes
  at = Int(position) % source.size
  if new_byte is some(byte) { source[at] = byte } else { source.truncate(at) }
  _ = parse(source, samples.small()) catch e { expect not e.message.is_empty() }
}
