// Puts tested stacks in order, by the brief's own goals.
import ./assessment { Assessment }
import ./brief { Brief }

// The lower key has the better rank.
pub fn rank_key(tested: Assessment, brief: Brief) -> (Bool, F64) {
  (tested.is_too_dark(brief), tested.worst_reflection())
}

// Every report lists its stacks by this key: by rank, with a tie going to fewer layers.
pub fn order_key(tested: Assessment, brief: Brief) -> ((Bool, F64), Int) {
  (rank_key(tested, brief), tested.stack.layers.size)
}

// Stacks that are too dark come after all the others. Within each group, reflection decides.
pub spec fn is_no_worse(tested: Assessment, other: Assessment, brief: Brief) -> Bool {
  if tested.is_too_dark(brief) == other.is_too_dark(brief) {
    tested.worst_reflection() <= other.worst_reflection()
  } else {
    other.is_too_dark(brief)
  }
}

// Nothing is lost by keeping only the first, since it has the same materials and is no worse.
pub spec fn stands_for(kept: Assessment, other: Assessment, brief: Brief) -> Bool {
  opaque

  kept.stack.material_names() == other.stack.material_names() and is_no_worse(kept, other, brief)
}

pub proof fn standing_for_is_transitive(brief: Brief) {
  claim every a: Assessment {
    every b: Assessment {
      every c: Assessment {
        if stands_for(a, b, brief) and stands_for(b, c, brief) { stands_for(a, c, brief) }
      }
    }
  }
}

pub spec fn is_ranked(brief: Brief, found: [Assessment]) -> Bool {
  every later in 0..found.size {
    every at in 0..later { is_no_worse(found[at], found[later], brief) }
  }
}

pub spec fn covers(brief: Brief, kept: [Assessment], found: [Assessment]) -> Bool {
  every tested in found {
    any each in kept { stands_for(each, tested, brief) }
  }
}

pub spec fn are_among(kept: [Assessment], found: [Assessment]) -> Bool {
  every each in kept {
    any tested in found { identical(each, tested) }
  }
}

pub spec fn has_no_repeats(kept: [Assessment]) -> Bool {
  kept.all_distinct(each => each.stack.material_names())
}

pub spec fn has_depth(found: [Assessment], depth: Int) -> Bool {
  any each in found { each.stack.layers.size == depth }
}

// Ranks the stacks, and keeps only the best for each sequence of materials.
pub fn best_of_each(brief: Brief, take found: List<Assessment>) -> List<Assessment> {
  claim covers(brief, result, old found) and are_among(result, old found)
  claim has_no_repeats(result)

  first_of_each(ranked(brief, found))
}

// Keeps only the first stack with each sequence of materials.
pub fn first_of_each(take found: List<Assessment>) -> List<Assessment> {
  claim are_among(result, old found) and has_no_repeats(result)
  claim has_first_of_each(result, old found)

  var seen = Set<List<Text>>(), kept = List<Assessment>()
  spec all = found
  for at, each in take found {
    invariant has_first_of_each(kept, all[..at]) and are_among(kept, all[..at])
    invariant has_no_repeats(kept)
    invariant every first in kept { seen.has(first.stack.material_names()) }
    invariant every known in seen {
      any first in kept { first.stack.material_names() == known }
    }

    if seen.add(each.stack.material_names()) { kept.push(each) }
  }

  kept
}

// Each stack is kept, or else an earlier one with the same materials is.
spec fn has_first_of_each(kept: [Assessment], found: [Assessment]) -> Bool {
  every at, tested in found {
    any earlier in 0..=at {
      found[earlier].stack.material_names() == tested.stack.material_names()
        and any each in kept { identical(each, found[earlier]) }
    }
  }
}

// A whole tie goes to the stack that was found first.
pub fn ranked(brief: Brief, take found: List<Assessment>) -> List<Assessment> {
  claim is_ranked(brief, result) and is_permutation(result, old found)
  claim covers(brief, result, old found) and are_among(result, old found)
  claim every depth: Int {
    if has_depth(old found, depth) { has_depth(result, depth) }
  }

  claim if has_no_repeats(old found) { has_no_repeats(result) }

  found.sort_by(each => order_key(each, brief))
  found
}
