// Tests and ranks the stacks that the designer gave, in place of a search.
import cores
import ./assessment { Assessment }
import ./brief { Brief, Name, Thickness }
import ./recipes { Recipe }
import ./retuning
import ./stack { Stack }

pub data Entry {
  name: Name,
  tested: Assessment,
  before: Assessment? = none,  // the stack as it was given, if it has been retuned
}

pub data Standings {
  ranked: List<Entry>,
  rejected: List<Name>,  // in the file's order
}

// With a reach, which is how far a layer may move, each stack is retuned before it's ranked.
pub fn of(brief: Brief, given: [Recipe], reach: Thickness? = none, seed: Int = 0) -> Standings {
  tests = cores.map(given, recipe => assessment.unless_rejected(brief, start_of(recipe, reach)))
  var entries = List<Entry>(), rejected = List<Name>()
  for at, outcome in take tests {
    match take outcome {
      some(tested) => entries.push(entry_for(brief, given[at].name, tested, reach, seed))
      none => rejected.push(given[at].name)
    }
  }

  // The sort is stable, so a whole tie keeps the file's order.
  entries.sort_by(each => (each.tested.worst_reflection(), each.tested.stack.layers.size))
  Standings { ranked: entries, rejected }
}

fn start_of(recipe: Recipe, reach: Thickness?) -> Stack {
  if reach is some(nm) { recipe.stack.confined(nm, recipe.is_fixed) } else { recipe.stack }
}

fn entry_for(
  brief: Brief,
  name: Name,
  take tested: Assessment,
  reach: Thickness?,
  seed: Int,
) -> Entry {
  if reach is none { return Entry { name, tested } }

  Entry { name, tested: retuning.retune(brief, tested, seed), before: tested }
}
