// The rules that are proved of every Schema, in terms of the model that a generator gets.

import ./model { Annotation, Body, Definition, NumberRange, Type }
import ./reading/syntax { Kind }

pub spec fn numbers_in(body: Body) -> [Int] {
  match body {
    :record(fields) => fields.map(field => field.number)
    :enum(cases) | :variant(cases) => cases.map(case => case.number)
    :annotation(_) => []
  }
}

pub spec fn is_reserved(number: Int, ranges: [NumberRange]) -> Bool {
  any range in ranges { range.first <= number <= range.last }
}

// No number repeats, or falls in a reserved range.
pub spec fn is_well_numbered(definition: Definition) -> Bool {
  numbers = numbers_in(definition.body)
  every i in 0..numbers.size {
    not is_reserved(numbers[i], definition.reserved)
      and every j in 0..i { numbers[j] != numbers[i] }
  }
}

pub spec fn names_in(body: Body) -> [Str] {
  match body {
    :record(fields) => fields.map(field => field.name)
    :enum(cases) | :variant(cases) => cases.map(case => case.name)
    :annotation(_) => []
  }
}

// No field's or case's name repeats, or is reserved.
pub spec fn is_well_named(definition: Definition) -> Bool {
  names = names_in(definition.body)
  every i in 0..names.size {
    not definition.reserved_names.has(names[i]) and every j in 0..i { names[j] != names[i] }
  }
}

pub spec fn annotations_in(body: Body) -> [List<Annotation>] {
  match body {
    :record(fields) => fields.map(field => field.annotations)
    :enum(cases) | :variant(cases) => cases.map(case => case.annotations)
    :annotation(_) => []
  }
}

// The type of each field or case, or the one that an annotation takes.
pub spec fn types_in(body: Body) -> [Type?] {
  match body {
    :record(fields) => fields.map(field => some(field.field_type))
    :enum(cases) | :variant(cases) => cases.map(case => case.payload)
    :annotation(none) => []
    :annotation(taken) => [taken]
  }
}

// What a use of a definition has to agree with.
pub spec data Head { kind: Kind?, parameter_count: Int }

pub spec fn kind_of(body: Body) -> Kind {
  match body {
    :record(_) => :record
    :enum(_) => :enum
    :variant(_) => :variant
    :annotation(_) => :annotation
  }
}

pub spec fn heads(definitions: [Definition]) -> [Head] {
  definitions.map(each => Head { kind: kind_of(each.body), parameter_count: each.parameters.size })
}

// Every name in the type leads to a type that takes those arguments, or to one of the `own_count`
// parameters of the definition that it's written in. Every map has a key that can be compared.
pub spec fn is_linked(checked: Type, known: [Head], own_count: Int) -> Bool {
  match checked {
    :scalar(_) => true
    :list(inner, _) | :optional(inner) => is_linked(inner, known, own_count)
    :map(key, value) =>
      is_key(key, known) and is_linked(key, known, own_count) and is_linked(value, known, own_count)
    :parameter(place) => place < own_count
    :named(id, arguments) => id < known.size
      and known[id].kind is not some(:annotation)
      and known[id].parameter_count == arguments.size
      and every argument in arguments { is_linked(argument, known, own_count) }
  }
}

spec fn is_key(key: Type, known: [Head]) -> Bool {
  key is :scalar(:bool | :i8 | :i16 | :i32 | :i64 | :u8 | :u16 | :u32 | :u64 | :text | :bytes)
    or (key is :named(id, _) and id < known.size and known[id].kind is some(:enum))
}

pub spec fn are_linked(types: [Type?], known: [Head], own_count: Int) -> Bool {
  every each in types {
    if each is some(checked) { is_linked(checked, known, own_count) }
  }
}
