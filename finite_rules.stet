// Says when a type has a finite value, in terms of the model that a generator gets. Only claims use
// this.

import ./model { Type }
import ./rules { Head }
import ./value_rules { Outline }

// This number has no upper limit, as an Int's would.
pub spec data Depth { levels: Int }

// Each definition has a finite value, given that its arguments do.
pub spec fn are_finite(known: [Outline], heads: [Head]) -> Bool {
  any depth: Depth {
    every id, head in heads {
      has_value(id, all_given(head.parameter_count), known, depth.levels)
    }
  }
}

pub spec fn all_given(count: Int) -> [Bool] { range_list(0, count).map(_ => true) }

// A value of the definition can be built in this many levels. `given` says which of its arguments
// have a value. A record needs one for each field, and an enum or a variant for one case.
pub spec fn has_value(id: Int, given: [Bool], known: [Outline], levels: Int) -> Bool {
  decreases (max(levels, 0), 0)

  if levels <= 0 or not 0 <= id < known.size { return false }
  members = known[id].types
  if known[id].kind is some(:record | :annotation) {
    every member in members { member_has_value(member, given, known, levels - 1) }
  } else {
    any member in members { member_has_value(member, given, known, levels - 1) }
  }
}

pub spec fn member_has_value(member: Type?, given: [Bool], known: [Outline], levels: Int) -> Bool {
  decreases (max(levels, 0), if member is some(held) { 1 + size_of(held) } else { 0 })

  if member is some(held) { type_has_value(held, given, known, levels) } else { true }
}

pub spec fn type_has_value(held: Type, given: [Bool], known: [Outline], levels: Int) -> Bool {
  decreases (max(levels, 0), size_of(held))

  match held {
    :scalar(_) | :list(_, none) | :map(_, _) | :optional(_) => true
    :list(item, some(_)) => type_has_value(item, given, known, levels)
    :parameter(place) => given.get(place) == true
    // Some of the arguments have a value, and those are enough.
    :named(id, arguments) => any used: List<Bool> {
      used.size == arguments.size
        and has_value(id, used, known, levels)
        and every at, argument in arguments {
          not used[at] or type_has_value(argument, given, known, levels)
        }
    }
  }
}

spec fn size_of(held: Type) -> Int {
  claim result >= 1

  match held {
    :named(_, arguments) => 1 + arguments.sum(each => size_of(each))
    :list(item, _) => 1 + size_of(item)
    else => 1
  }
}

pub proof fn keeps_value(id: Int, given: [Bool], known: [Outline], levels: Int) {
  require has_value(id, given, known, levels)
  decreases (max(levels, 0), 0)
  claim has_value(id, given, known, levels + 1)

  prove every member in known[id].types {
    if member_has_value(member, given, known, levels - 1) {
      member_has_value(member, given, known, levels)
    }
  } by {
    if member is some(held) { type_keeps_value(held, given, known, levels - 1) }
  }
}

pub proof fn type_keeps_value(held: Type, given: [Bool], known: [Outline], levels: Int) {
  require type_has_value(held, given, known, levels)
  decreases (max(levels, 0), size_of(held))
  claim type_has_value(held, given, known, levels + 1)

  if held is :list(item, some(_)) { type_keeps_value(item, given, known, levels) }
  if held is :named(id, arguments) {
    prove every each in arguments {
      if type_has_value(each, given, known, levels) {
        type_has_value(each, given, known, levels + 1)
      }
    } by {
      type_keeps_value(each, given, known, levels)
    }

    prove every used: List<Bool> {
      if has_value(id, used, known, levels) { has_value(id, used, known, levels + 1) }
    } by {
      keeps_value(id, used, known, levels)
    }
  }
}
