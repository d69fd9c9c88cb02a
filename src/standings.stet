// Tests and ranks the stacks that the designer gave, in place of a search.
import cores
import ./assessment { Assessment }
import ./brief { Brief, Name }
import ./recipes { Recipe }

pub data Entry { name: Name, tested: Assessment }

pub data Standings {
  ranked: List<Entry>,
  rejected: List<Name>,  // in the file's order
}

pub fn of(brief: Brief, given: [Recipe]) -> Standings {
  tests = cores.map(given, recipe => assessment.unless_rejected(brief, recipe.stack))
  var entries = List<Entry>(), rejected = List<Name>()
  for at, outcome in take tests {
    match take outcome {
      some(tested) => entries.push(Entry { name: given[at].name, tested })
      none => rejected.push(given[at].name)
    }
  }

  // The sort is stable, so a whole tie keeps the file's order.
  entries.sort_by(each => (each.tested.worst_reflection(), each.tested.stack.layers.size))
  Standings { ranked: entries, rejected }
}
