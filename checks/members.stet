// Checks the numbers and names of a declaration's fields or cases.

must only panic explicitly

import ../mistakes { Mistake, quote }
import ../model { NumberRange, Position }
import ../reading/syntax { Declaration, Member }
import ../rules { is_reserved }

spec fn has_no_repeat(members: [Member]) -> Bool {
  every i in 0..members.size {
    every j in 0..i {
      members[i].number is none or members[i].number?.value != members[j].number?.value
    }
  }
}

spec fn avoids(members: [Member], reserved: [NumberRange]) -> Bool {
  every member in members {
    if member.number is some(number) { not is_reserved(number.value, reserved) }
  }
}

pub spec fn has_good_numbers(declaration: Declaration) -> Bool {
  has_no_repeat(declaration.members) and avoids(declaration.members, declaration.reserved)
}

// A doubtful name counts for nothing here or below. A tree that's whole has none.
pub spec fn has_distinct_names(members: [Member]) -> Bool {
  every i in 0..members.size {
    every j in 0..i {
      members[i].has_doubtful_name
        or members[j].has_doubtful_name
        or members[i].name.text != members[j].name.text
    }
  }
}

pub spec fn has_good_names(declaration: Declaration) -> Bool {
  has_distinct_names(declaration.members) and every member in declaration.members {
    member.has_doubtful_name
      or every name in declaration.reserved_names { member.name.text != name.text }
  }
}

pub fn check(declarations: [Declaration]) -> List<Mistake> {
  claim if result.is_empty() {
    every declaration in declarations {
      has_good_numbers(declaration) and has_good_names(declaration)
    }
  }

  var mistakes = List<Mistake>()
  for declaration in declarations {
    mistakes.append(repeated_numbers(declaration.members))
    mistakes.append(reserved_numbers(declaration.members, declaration.reserved))
    mistakes.append(name_mistakes(declaration))
    mistakes.append(backward_ranges(declaration.reserved))
  }

  mistakes
}

// The author of one meant to reserve something, and it would reserve nothing.
fn backward_ranges(ranges: [NumberRange]) -> List<Mistake> {
  ranges.filter(range => range.first > range.last).map(range => Mistake {
    kind: :backward_range,
    position: range.position,
    message: "the range {range.first} to {range.last} runs backward",
  })
}

fn repeated_numbers(members: [Member]) -> List<Mistake> {
  claim result.is_empty() == has_no_repeat(members)

  var mistakes = List<Mistake>(), users = Map<Int, Size>()
  for index, member in members {
    invariant every value, user in users { user < index and members[user].number?.value == value }
    invariant every i in 0..index {
      if members[i].number is some(seen) { users.has(seen.value) }
    }

    number = member.number else continue
    if users.get(number.value) is some(user) {
      first = members[user].name
      message = "the number {number.value} is already used by {quote(first.text)}"
      mistakes.push(Mistake {
        kind: :duplicate_number,
        position: number.position,
        message,
        related: [first.position],
      })
    } else {
      users[number.value] = index
    }
  }

  mistakes
}

fn reserved_numbers(members: [Member], reserved: [NumberRange]) -> List<Mistake> {
  claim result.is_empty() == avoids(members, reserved)

  ranges = outermost(reserved)
  var mistakes = List<Mistake>()
  for member in members {
    number = member.number else continue
    if range_with(ranges, number.value) is some(range) {
      message = "the number {number.value} is reserved"
      mistakes.push(Mistake {
        kind: :reserved_number,
        position: number.position,
        message,
        related: [range.position],
      })
    }
  }

  mistakes
}

spec fn is_rising(ranges: [NumberRange]) -> Bool {
  every i in 0..ranges.size {
    every j in 0..i {
      ranges[j].first <= ranges[i].first and ranges[j].last <= ranges[i].last
    }
  }
}

// Sorts the ranges, and drops those that an earlier one holds.
fn outermost(ranges: [NumberRange]) -> List<NumberRange> {
  claim is_rising(result)
  claim every number: Int { is_reserved(number, result) == is_reserved(number, ranges) }

  var kept = List<NumberRange>()
  sorted = ranges.sorted_by(range => range.first)
  for at, range in sorted {
    invariant every held in kept {
      any i in 0..at { sorted[i] == held }
    }

    invariant every i in 0..at {
      any held in kept {
        held.first <= sorted[i].first and sorted[i].last <= held.last
      }
    }

    if kept.is_empty() or kept[kept.size - 1].last < range.last { kept.push(range) }
  }

  kept
}

fn range_with(ranges: [NumberRange], number: Int) -> NumberRange? {
  proved require is_rising(ranges)
  claim (result is not none) == is_reserved(number, ranges)

  range = try ranges.get(ranges.partition_point(range => range.last < number))
  if range.first <= number { range } else { none }
}

fn name_mistakes(declaration: Declaration) -> List<Mistake> {
  claim result.is_empty() == has_good_names(declaration)

  reserved = Map.of(declaration.reserved_names, name => (name.text, name.position))
  var mistakes = List<Mistake>(), seen = Map<Str, Position>()
  for done, member in declaration.members {
    invariant every name, _ in seen {
      any earlier in declaration.members[..done] {
        not earlier.has_doubtful_name and earlier.name.text == name
      }
    }

    invariant every earlier in declaration.members[..done] {
      earlier.has_doubtful_name or seen.has(earlier.name.text)
    }

    if member.has_doubtful_name { continue }
    position = member.name.position
    if seen.get(member.name.text) is some(first) {
      message =
        "{quote(declaration.name.text)} already has a member named {quote(member.name.text)}"
      mistakes.push(Mistake { kind: :duplicate_name, position, message, related: [first] })
    } else {
      seen[member.name.text] = position
    }

    if reserved.get(member.name.text) is some(place) {
      message = "the name {quote(member.name.text)} is reserved"
      mistakes.push(Mistake { kind: :reserved_name, position, message, related: [place] })
    }
  }

  mistakes
}
