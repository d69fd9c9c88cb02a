import ./medium { IndexRow }
import ./samples { recipe }

fn ranked_names(standings: Standings) -> List<Text> { standings.ranked.map(each => "{each.name}") }

test "stacks are ranked by worst reflection, then by fewer layers, then in the file's order" {
  // A layer with the glass's index changes nothing.
  var wanted = samples.small()
  wanted.materials[1].index = Frozen.of(wanted.glass)
  given = [
    recipe(wanted, "thin", [("MgF2", 60.0)]),
    recipe(wanted, "padded", [("MgF2", 90.0), ("ZrO2", 30.0)]),
    recipe(wanted, "B", [("MgF2", 90.0)]),
    recipe(wanted, "A", [("MgF2", 90.0)]),
    recipe(wanted, "best", [("MgF2", 100.0), ("ZrO2", 30.0)]),
  ]
  expect ranked_names(of(wanted, given)) == ["best", "B", "A", "padded", "thin"]
}

test "rejected stacks are named in the file's order, and the rest are still ranked" {
  var wanted = samples.small()
  wanted.materials[1].index = Frozen.of([IndexRow { n: 3.1, k: 3.3 }])
  wanted.materials[1].max_nm = 60_000
  given = [
    recipe(wanted, "Z", [("ZrO2", 60_000.0)]),
    recipe(wanted, "sound", [("MgF2", 100.0)]),
    recipe(wanted, "A", [("ZrO2", 45_000.0)]),
  ]
  reach: Thickness? = each(none, 60_000)  // That would reach thicknesses that aren't rejected.
  standings = of(wanted, given, reach)
  expect ranked_names(standings) == ["sound"] and standings.rejected == ["Z", "A"]
}

test "stacks that are too dark come last, in the same order among themselves" {
  var wanted = samples.hazy(96.0)
  wanted.materials.push(samples.clear("glass", 1.52))
  given = [
    recipe(wanted, "barely dark", [("Hazy", 95.0)]),
    recipe(wanted, "padded", [("Hazy", 105.0), ("glass", 30.0)]),
    recipe(wanted, "B", [("Hazy", 105.0)]),
    recipe(wanted, "A", [("Hazy", 105.0)]),
    recipe(wanted, "shiny", [("MgF2", 60.0)]),
    recipe(wanted, "pass", [("Hazy", 88.0)]),
  ]
  expect ranked_names(of(wanted, given)) == ["pass", "shiny", "B", "A", "padded", "barely dark"]

  wanted.min_transmission_percent = each(none, 0.0, 100.0)
  expect ranked_names(of(wanted, given)) == ["B", "A", "padded", "barely dark", "pass", "shiny"]
}
