// Tests and ranks the stacks that the designer gave, in place of a search.
import cores
import ./assessment { Assessment }
import ./brief { Brief, Name, Thickness }
import ./ranking { is_no_worse, order_key }
import ./recipes { Recipe }
import ./retuning
import ./stack { Stack }

pub data Entry {
  name: Name,
  tested: Assessment,
  before: Assessment? = none,  // the stack as it was given, if it has been retuned
}

pub data Standings {
  ranked: List<Entry>,
  rejected: List<Name>,  // in the file's order
}

// The stack has the recipe's materials in order, the factory can make it, and no layer has moved
// further than it may.
spec fn is_within(made: Stack, recipe: Recipe, reach_units: Int) -> Bool {
  made.layers.size == recipe.stack.layers.size and every i, given in recipe.stack.layers {
    layer = made.layers[i]
    allowed = if recipe.is_fixed[i] { 0 } else { reach_units }
    layer.material.name == given.material.name
      and identical(layer.material.index, given.material.index)
      and stack.can_be_made(given.material, layer.thickness.units)
      and -allowed <= layer.thickness.units - given.thickness.units <= allowed
  }
}

// It's what `retune` returned, having been allowed every move that's within reach.
spec fn was_retuned(tested: Assessment, recipe: Recipe, reach: Thickness) -> Bool {
  any retuning.retune(_, start, _) returned best {
    identical(tested, best)
      and identical(start.stack, recipe.stack.confined(reach, recipe.is_fixed))
  }
}

spec fn is_entry_for(brief: Brief, entry: Entry, recipe: Recipe, reach: Thickness?) -> Bool {
  entry.name == recipe.name
    and if reach is some(nm) {
      was_retuned(entry.tested, recipe, nm)
        and entry.before is some(first)
        and is_within(first.stack, recipe, 0)
        and is_within(entry.tested.stack, recipe, nm.units)
        and (identical(entry.tested, first) or not is_no_worse(first, entry.tested, brief))
        and (entry.tested.worst_reflection() <= first.worst_reflection()
          or (entry.tested.passes(brief) and not first.passes(brief)))
        and (entry.tested.passes(brief) or not first.passes(brief))
    } else {
      entry.before is none and identical(entry.tested.stack, recipe.stack)
    }
}

spec fn was_rejected(recipe: Recipe) -> Bool {
  any assessment.unless_rejected(_, tried) returned outcome {
    outcome is none and is_within(tried, recipe, 0)
  }
}

// With a reach, which is how far a layer may move, each stack is retuned before it's ranked.
pub fn of(brief: Brief, given: [Recipe], reach: Thickness? = none, seed: Int = 0) -> Standings {
  claim before assessment.assess(used, _) { identical(used, brief) }
  claim result.ranked.size + result.rejected.size == given.size
  claim every entry in result.ranked {
    any recipe in given { is_entry_for(brief, entry, recipe, reach) }
  }

  claim every recipe in given {
    result.rejected.has(recipe.name) or any entry in result.ranked { entry.name == recipe.name }
  }

  claim every name in result.rejected {
    any recipe in given { recipe.name == name and was_rejected(recipe) }
  }

  claim every later, worse in result.ranked {
    every at in 0..later { is_no_worse(result.ranked[at].tested, worse.tested, brief) }
  }

  tests = cores.map(given, recipe => assessment.unless_rejected(brief, start_of(recipe, reach)))
  prove every i, recipe in given {
    if tests[i] is some(first) {
      identical(first.stack, start_of(recipe, reach))
    } else {
      was_rejected(recipe)
    }
  }

  var entries = List<Entry>(), rejected = List<Name>()
  for at, outcome in take tests {
    // Nothing is ranked that the designer didn't give.
    invariant every entry in entries {
      any recipe in given { is_entry_for(brief, entry, recipe, reach) }
    }

    // No stack is lost. Without this, the proof takes a long search.
    invariant every recipe in given[..at] {
      rejected.has(recipe.name) or any entry in entries { entry.name == recipe.name }
    }

    // Only its own test rejects a stack.
    invariant every name in rejected {
      any recipe in given { recipe.name == name and was_rejected(recipe) }
    }

    match take outcome {
      some(tested) => entries.push(entry_for(brief, given[at], tested, reach, seed))
      none => rejected.push(given[at].name)
    }
  }

  // The sort is stable, so a whole tie keeps the file's order.
  entries.sort_by(each => order_key(each.tested, brief))
  Standings { ranked: entries, rejected }
}

fn start_of(recipe: Recipe, reach: Thickness?) -> Stack {
  claim is_within(result, recipe, 0)

  if reach is some(nm) { recipe.stack.confined(nm, recipe.is_fixed) } else { recipe.stack }
}

fn entry_for(
  brief: Brief,
  recipe: Recipe,
  take tested: Assessment,
  reach: Thickness?,
  seed: Int,
) -> Entry {
  proved require identical(tested.stack, start_of(recipe, reach))

  claim is_entry_for(brief, result, recipe, reach)

  if reach is none { return Entry { name: recipe.name, tested } }

  Entry { name: recipe.name, tested: retuning.retune(brief, tested, seed), before: tested }
}
