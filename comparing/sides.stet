// A type as one version has it, with fields and cases in one shape.

must only panic explicitly

import ../model { Body, Definition, DefinitionId, Position, Type }
import ../release_rules { Slot, has_slot, slots }
import ../rules { heads, is_linked, is_reserved }
import ../schemanote { Schema }
import ./reservations { Reservations }

// A field or a case. `held` is a field's type, or a case's payload.
pub data Member {
  number: Int,
  name: Str,
  held: read Type?,
  has_default: Bool,
  // A reader can fill in the field where data lacks it.
  can_be_filled: Bool,
  position: Position,
}

pub type Side {
  pub readonly schema: read Schema,
  pub readonly id: DefinitionId,
  pub readonly definition: read Definition,
  pub readonly members: List<Member>,
  pub readonly reserved: Reservations,
  indexes: Map<Int, Size>,
  numbers: Map<Str, Int>,
}
  claim @id < @schema.definitions.size and identical(@definition, @schema.definitions[@id])
  claim every member in @members { @admits(member) }
  claim identical(@members, members_of(@definition.body))
  claim are_slots(@members, slots(@definition.body))
  claim every number, at in @indexes { at < @members.size and @members[at].number == number }
  claim every at, member in @members { @indexes.get(member.number) == at }
  claim every member in @members { @numbers.get(member.name) == member.number }
  claim every number: Int {
    @reserved.include(number) == is_reserved(number, @definition.reserved)
  }

pub spec fn are_slots(members: [Member], known: [Slot]) -> Bool {
  members.size == known.size and every at, member in members {
    member.number == known[at].number
      and member.held == known[at].held
      and member.can_be_filled == known[at].can_be_filled
  }
}

// The member could be one of this definition's.
pub spec fn Side.admits(self, member: Member) -> Bool {
  member.can_be_filled
      == (member.has_default or (@is_record() and member.held is some(:optional(_))))
    and if member.held is some(held) {
      is_linked(held, heads(@schema.definitions), @definition.parameters.size)
    }
}

pub spec fn Side.has_name(self, name: Str) -> Bool {
  any member in @members { member.name == name }
}

pub fn Side.new(schema: Schema, id: DefinitionId) -> Side {
  proved require id < schema.definitions.size

  definition = schema.definitions[id]
  members = members_of(definition.body)
  var indexes = Map<Int, Size>(), numbers = Map<Str, Int>()
  for at, member in members {
    indexes[member.number] = at
    numbers[member.name] = member.number
  }

  Side {
    schema,
    id,
    definition,
    members,
    reserved: Reservations(definition.reserved),
    indexes,
    numbers,
  }
}

fn members_of(body: Body) -> List<Member> {
  claim are_slots(result, slots(body))

  match body {
    :record(fields) => fields.map(field => Member {
      number: field.number,
      name: field.name,
      held: field.field_type,
      has_default: field.default is not none,
      can_be_filled: field.default is not none or field.field_type is :optional(_),
      position: field.position,
    })
    :enum(cases) | :variant(cases) => cases.map(case => Member {
      number: case.number,
      name: case.name,
      held: case.payload,
      has_default: false,
      can_be_filled: false,
      position: case.position,
    })
    :annotation(_) => []
  }
}

pub fn Side.is_record(self) -> Bool { @definition.body is :record(_) }

pub fn Side.member(self, number: Int) -> read Member? {
  claim (result is not none) == has_slot(@definition, number)
  claim if result is some(found) { found.number == number and @admits(found) }
  claim every member in @members {
    if member.number == number { identical(result, some(member)) }
  }

  @members[try @indexes.get(number)]
}

pub fn Side.number_of(self, name: Str) -> Int? { @numbers.get(name) }
