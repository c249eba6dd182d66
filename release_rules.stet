// Says when one version of a schema suits another, type by type. Only claims use this.

import ./model { Body, Definition, DefinitionId, Scalar, Type }
import ./rules { is_reserved }

pub spec fn is_type(definition: Definition) -> Bool { definition.body is not :annotation(_) }

pub spec fn is_record(definition: Definition) -> Bool { definition.body is :record(_) }

// What data has to know of a field or a case.
pub spec data Slot { number: Int, held: Type?, can_be_filled: Bool }

pub spec fn slots(body: Body) -> [Slot] {
  match body {
    :record(fields) => fields.map(field => Slot {
      number: field.number,
      held: field.field_type,
      can_be_filled: field.default is not none or field.field_type is :optional(_),
    })
    :enum(cases) | :variant(cases) =>
      cases.map(case => Slot { number: case.number, held: case.payload, can_be_filled: false })
    :annotation(_) => []
  }
}

pub spec fn has_slot(definition: Definition, number: Int) -> Bool {
  any slot in slots(definition.body) { slot.number == number }
}

spec fn integer_bounds(scalar: Scalar) -> (Int, Int)? {
  match scalar {
    :i8 => (-(1 << 7), (1 << 7) - 1)
    :i16 => (-(1 << 15), (1 << 15) - 1)
    :i32 => (-(1 << 31), (1 << 31) - 1)
    :i64 => (-(1 << 63), (1 << 63) - 1)
    :u8 => (0, (1 << 8) - 1)
    :u16 => (0, (1 << 16) - 1)
    :u32 => (0, (1 << 32) - 1)
    :u64 => (0, (1 << 64) - 1)
    :bool | :f32 | :f64 | :text | :bytes => none
  }
}

pub spec fn scalar_widens(from: Scalar, to: Scalar) -> Bool {
  if integer_bounds(from) is some(narrow) and integer_bounds(to) is some(wide) {
    wide.0 <= narrow.0 and narrow.1 <= wide.1
  } else {
    from == to or (from is :f32 and to is :f64)
  }
}

// The writer's type reads as the reader's. `partners` has the reader's definition for each of the
// writer's.
pub spec fn widens(from: Type, to: Type, partners: [DefinitionId?]) -> Bool {
  match to {
    :optional(wide) => widens(if from is :optional(inner) { inner } else { from }, wide, partners)
    :scalar(wide) => from is :scalar(scalar) and scalar_widens(scalar, wide)
    :list(wide, none) => from is :list(item, _) and widens(item, wide, partners)
    :list(wide, some(length)) =>
      from is :list(item, some(own)) and own == length and widens(item, wide, partners)
    :map(wide_key, wide) =>
      from is :map(key, item) and widens(key, wide_key, partners) and widens(item, wide, partners)
    :parameter(place) => from is :parameter(own) and own == place
    :named(partner, wide) => from is :named(id, arguments)
      and id < partners.size
      and partners[id] == partner
      and if arguments.size == wide.size {
        every at, each in wide { widens(arguments[at], each, partners) }
      }
  }
}

pub spec fn held_widens(from: Type?, to: Type?, partners: [DefinitionId?]) -> Bool {
  if from is some(narrow) {
    to is some(wide) and widens(narrow, wide, partners)
  } else {
    to is none
  }
}

// The reader knows each of the writer's cases, or can fill each field that the writer lacks. What
// they share is of a type that it can read.
pub spec fn can_read(writer: Definition, reader: Definition, partners: [DefinitionId?]) -> Bool {
  is_record(writer) == is_record(reader)
    and writer.parameters.size == reader.parameters.size
    and (every written in slots(writer.body) {
      every wanted in slots(reader.body) {
        if written.number == wanted.number { held_widens(written.held, wanted.held, partners) }
      }
    })
    and if is_record(reader) {
      every wanted in slots(reader.body) { wanted.can_be_filled or has_slot(writer, wanted.number) }
    } else {
      every written in slots(writer.body) { has_slot(reader, written.number) }
    }
}

// No number is freed for another use, and a field that could be filled still can.
pub spec fn keeps_history(was: Definition, now: Definition) -> Bool {
  (every number: Int {
    if is_reserved(number, was.reserved) { is_reserved(number, now.reserved) }
  })
    and every before in slots(was.body) {
      (has_slot(now, before.number) or is_reserved(before.number, now.reserved))
        and every after in slots(now.body) {
          if before.number == after.number and before.can_be_filled { after.can_be_filled }
        }
    }
}

// Data has no names, so a field only finds its stored values if it keeps its number.
pub spec fn keeps_numbers(was: Definition, now: Definition) -> Bool {
  if was.body is :record(old_fields) and now.body is :record(new_fields) {
    every before in old_fields {
      every after in new_fields {
        if before.name == after.name { before.number == after.number }
      }
    }
  }
}

// Each of the writer's types that has a partner can be read as that.
pub spec fn can_read_all(
  writer: [Definition],
  reader: [Definition],
  partners: [DefinitionId?],
) -> Bool {
  partners.size == writer.size and every id, partner in partners {
    if partner is some(other) {
      other < reader.size and can_read(writer[id], reader[other], partners)
    }
  }
}

pub spec fn keeps_all_history(
  earlier: [Definition],
  later: [Definition],
  partners: [DefinitionId?],
) -> Bool {
  partners.size == earlier.size and every id, partner in partners {
    if partner is some(other) {
      other < later.size and keeps_history(earlier[id], later[other])
    }
  }
}

pub spec fn keeps_all_numbers(
  earlier: [Definition],
  later: [Definition],
  partners: [DefinitionId?],
) -> Bool {
  partners.size == earlier.size and every id, partner in partners {
    if partner is some(other) {
      other < later.size and keeps_numbers(earlier[id], later[other])
    }
  }
}
