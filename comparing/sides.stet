// A type as one version has it, with fields and cases in one shape.

must only panic explicitly

import ../model { Body, Definition, DefinitionId, Position, Type }
import ../rules { heads, is_linked }
import ../schemanote { Schema }
import ./reservations { Reservations }

// A field or a case. `held` is a field's type, or a case's payload.
pub data Member { number: Int, name: Str, held: read Type?, has_default: Bool, position: Position }

pub type Side {
  pub readonly schema: read Schema,
  pub readonly id: DefinitionId,
  pub readonly definition: read Definition,
  pub readonly members: List<Member>,
  pub readonly reserved: Reservations,
  indexes: Map<Int, Size>,
  numbers: Map<Str, Int>,
}
  claim @id < @schema.definitions.size and identical(@definition, @schema.definitions[@id])
  claim every member in @members { @links(member) }
  claim every _, at in @indexes { at < @members.size }

// The member's type, if it has one, means something in this definition.
pub spec fn Side.links(self, member: Member) -> Bool {
  if member.held is some(held) {
    is_linked(held, heads(@schema.definitions), @definition.parameters.size)
  }
}

pub fn Side.new(schema: Schema, id: DefinitionId) -> Side {
  proved require id < schema.definitions.size

  definition = schema.definitions[id]
  members = members_of(definition.body)
  var indexes = Map<Int, Size>(), numbers = Map<Str, Int>()
  for at, member in members {
    indexes[member.number] = at
    numbers[member.name] = member.number
  }

  Side {
    schema,
    id,
    definition,
    members,
    reserved: Reservations(definition.reserved),
    indexes,
    numbers,
  }
}

fn members_of(body: Body) -> List<Member> {
  match body {
    :record(fields) => fields.map(field => Member {
      number: field.number,
      name: field.name,
      held: field.field_type,
      has_default: field.default is not none,
      position: field.position,
    })
    :enum(cases) | :variant(cases) => cases.map(case => Member {
      number: case.number,
      name: case.name,
      held: case.payload,
      has_default: false,
      position: case.position,
    })
    :annotation(_) => []
  }
}

pub fn Side.is_record(self) -> Bool { @definition.body is :record(_) }

pub fn Side.member(self, number: Int) -> read Member? { @members[try @indexes.get(number)] }

pub fn Side.number_of(self, name: Str) -> Int? { @numbers.get(name) }

// Says whether a reader can fill in the field where data lacks it.
pub fn Member.can_be_filled(self) -> Bool { @has_default or @held is some(:optional(_)) }
