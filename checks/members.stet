// Checks the numbers and names of a declaration's fields or cases.

import ../mistakes { Mistake, quote }
import ../model { NumberRange, Position }
import ../reading/syntax { Declaration, Member }

pub fn check(declaration: Declaration, edit mistakes: List<Mistake>) {
  mistakes.append(repeated_numbers(declaration.members))
  mistakes.append(reserved_numbers(declaration.members, declaration.reserved))
  mistakes.append(name_mistakes(declaration))

  // Its author meant to reserve something, and it would reserve nothing.
  for range in declaration.reserved {
    if range.first > range.last {
      message = "the range {range.first} to {range.last} runs backward"
      mistakes.push(Mistake { kind: :backward_range, position: range.position, message })
    }
  }
}

fn repeated_numbers(members: [Member]) -> List<Mistake> {
  var mistakes = List<Mistake>(), users = Map<Int, Size>()
  for index, member in members {
    number = member.number else continue
    if users.get(number.value) is some(user) {
      first = members[user].name
      message = "the number {number.value} is already used by {quote(first.text)}"
      mistakes.push(Mistake {
        kind: :duplicate_number,
        position: number.position,
        message,
        related: [first.position],
      })
    } else {
      users[number.value] = index
    }
  }

  mistakes
}

fn reserved_numbers(members: [Member], reserved: [NumberRange]) -> List<Mistake> {
  ranges = outermost(reserved)
  var mistakes = List<Mistake>()
  for member in members {
    number = member.number else continue
    if range_with(ranges, number.value) is some(range) {
      message = "the number {number.value} is reserved"
      mistakes.push(Mistake {
        kind: :reserved_number,
        position: number.position,
        message,
        related: [range.position],
      })
    }
  }

  mistakes
}

// Sorts the ranges, and drops those that an earlier one holds. What's left is in order by both
// ends.
fn outermost(ranges: [NumberRange]) -> List<NumberRange> {
  var kept = List<NumberRange>()
  for range in ranges.sorted_by(range => range.first) {
    if kept.is_empty() or kept[kept.size - 1].last < range.last { kept.push(range) }
  }

  kept
}

// The ranges have to be in order by both ends.
fn range_with(ranges: [NumberRange], number: Int) -> NumberRange? {
  range = try ranges.get(ranges.partition_point(range => range.last < number))
  if range.first <= number { range } else { none }
}

fn name_mistakes(declaration: Declaration) -> List<Mistake> {
  reserved = Map.of(declaration.reserved_names, name => (name.text, name.position))
  var mistakes = List<Mistake>(), seen = Map<Str, Position>()
  for member in declaration.members {
    position = member.name.position
    if seen.get(member.name.text) is some(first) {
      message =
        "{quote(declaration.name.text)} already has a member named {quote(member.name.text)}"
      mistakes.push(Mistake { kind: :duplicate_name, position, message, related: [first] })
    } else {
      seen[member.name.text] = position
    }

    if reserved.get(member.name.text) is some(place) {
      message = "the name {quote(member.name.text)} is reserved"
      mistakes.push(Mistake { kind: :reserved_name, position, message, related: [place] })
    }
  }

  mistakes
}
