// Says when a value is of a type, in terms of the model that a generator gets. Only claims use
// this.

import ./model { Annotation, Body, Definition, Scalar, Type, Value }
import ./reading/syntax { Kind }
import ./rules

// What a value of a definition has to agree with. Both lists have an entry for each member.
pub spec data Outline { kind: Kind?, types: List<Type?>, has_default: List<Bool> }

pub spec fn outline(body: Body) -> Outline {
  types = rules.types_in(body)
  has_default = if body is :record(fields) {
    fields.map(field => field.default is not none)
  } else {
    types.map(_ => false)
  }

  Outline { kind: rules.kind_of(body), types, has_default }
}

pub spec fn outlines(definitions: [Definition]) -> [Outline] {
  definitions.map(definition => outline(definition.body))
}

// Puts the arguments in place of the parameters.
pub spec fn substituted(held: Type, arguments: [Type]) -> Type {
  match held {
    :scalar(_) => held
    :list(item, length) => :list(substituted(item, arguments), length)
    :map(key, item) => :map(substituted(key, arguments), substituted(item, arguments))
    :optional(inner) => :optional(substituted(inner, arguments))
    :parameter(place) => if place < arguments.size { arguments[place] } else { held }
    :named(id, own) => :named(id, own.map(each => substituted(each, arguments)))
  }
}

pub spec fn without_optionals(held: Type) -> Type {
  if held is :optional(inner) { without_optionals(inner) } else { held }
}

pub spec fn can_hold(scalar: Scalar, number: Int) -> Bool {
  match scalar {
    :i8 => -(1 << 7) <= number < (1 << 7)
    :i16 => -(1 << 15) <= number < (1 << 15)
    :i32 => -(1 << 31) <= number < (1 << 31)
    :i64 => -(1 << 63) <= number < (1 << 63)
    :u8 => 0 <= number < (1 << 8)
    :u16 => 0 <= number < (1 << 16)
    :u32 => 0 <= number < (1 << 32)
    :u64 => 0 <= number < (1 << 64)
    :bool | :f32 | :f64 | :text | :bytes => false
  }
}

pub spec fn suits_scalar(value: Value, scalar: Scalar) -> Bool {
  match value {
    :bool(_) => scalar is :bool
    :integer(number) => can_hold(scalar, number)
    :float(_) => scalar is :f32 | :f64
    :text(_) => scalar is :text
    :bytes(_) => scalar is :bytes
    :absent | :list(_) | :map(_) | :record(_, _) | :case(_, _, _) => false
  }
}

pub spec fn has_distinct_keys(pairs: [(Value, Value)]) -> Bool {
  every i in 0..pairs.size {
    every j in 0..i { not identical(pairs[j].0, pairs[i].0) }
  }
}

// The fields are in order with no repeats, and each one that's left out has a default or is
// optional.
pub spec fn gives_enough(given: [(Size, Value)], record: Outline) -> Bool {
  (every i in 0..given.size {
    every j in 0..i { given[j].0 < given[i].0 }
  })
    and every at in 0..record.types.size {
      record.has_default.get(at) == true
        or record.types[at] is some(:optional(_))
        or any field in given { field.0 == at }
    }
}

// Nothing suits a parameter that has no argument, since that could be any type.
pub spec fn suits(value: Value, wanted: Type, known: [Outline]) -> Bool {
  bare = without_optionals(wanted)
  match value {
    :absent => wanted is :optional(_)
    :bool(_) | :integer(_) | :float(_) | :text(_) | :bytes(_) =>
      bare is :scalar(scalar) and suits_scalar(value, scalar)
    :list(items) => bare is :list(item_type, length)
      and (length is none or length == items.size)
      and every item in items { suits(item, item_type, known) }
    :map(pairs) => bare is :map(key_type, item_type)
      and has_distinct_keys(pairs)
      and every pair in pairs {
        suits(pair.0, key_type, known) and suits(pair.1, item_type, known)
      }
    :record(id, given) => bare is :named(named, arguments)
      and named == id
      and id < known.size
      and known[id].kind is some(:record)
      and gives_enough(given, known[id])
      and every field in given {
        known[id].types.get(field.0) is some(some(held))
          and suits(field.1, substituted(held, arguments), known)
      }
    :case(id, index, payload) => bare is :named(named, arguments)
      and named == id
      and id < known.size
      and known[id].kind is some(:enum | :variant)
      and index < known[id].types.size
      and if payload is some(inner) {
        known[id].types[index] is some(held) and suits(inner, substituted(held, arguments), known)
      } else {
        known[id].types[index] is none
      }
  }
}

pub spec fn has_suitable_defaults(body: Body, known: [Outline]) -> Bool {
  if body is :record(fields) {
    every field in fields {
      if field.default is some(value) { suits(value, field.field_type, known) }
    }
  }
}

// Each is a use of a different annotation, and has a value of its type if it takes one.
pub spec fn are_well_applied(annotations: [Annotation], known: [Outline]) -> Bool {
  every i, annotation in annotations {
    known.get(annotation.definition) is some(declared)
      and declared.kind is some(:annotation)
      and (every j in 0..i { annotations[j].definition != annotation.definition })
      and if annotation.value is some(value) {
        declared.types.get(0) is some(some(taken)) and suits(value, taken, known)
      } else {
        declared.types.size == 0
      }
  }
}

pub spec fn is_well_annotated(definition: Definition, known: [Outline]) -> Bool {
  are_well_applied(definition.annotations, known)
    and every annotations in rules.annotations_in(definition.body) {
      are_well_applied(annotations, known)
    }
}
