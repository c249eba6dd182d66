// The rules that are proved of every Schema, in terms of the model that a generator gets.

import ./model { Body, Definition, NumberRange, Type }

pub spec fn numbers_in(body: Body) -> [Int] {
  match body {
    :record(fields) => fields.map(field => field.number)
    :enum(cases) | :variant(cases) => cases.map(case => case.number)
    :annotation(_) => []
  }
}

pub spec fn is_reserved(number: Int, ranges: [NumberRange]) -> Bool {
  any range in ranges { range.first <= number <= range.last }
}

// No number repeats, or falls in a reserved range.
pub spec fn is_well_numbered(definition: Definition) -> Bool {
  numbers = numbers_in(definition.body)
  every i in 0..numbers.size {
    not is_reserved(numbers[i], definition.reserved)
      and every j in 0..i { numbers[j] != numbers[i] }
  }
}

pub spec fn types_in(body: Body) -> [Type?] {
  match body {
    :record(fields) => fields.map(field => some(field.field_type))
    :enum(cases) | :variant(cases) => cases.map(case => case.payload)
    :annotation(taken) => [taken]
  }
}

// The number of arguments that a type naming this definition has. No type names an annotation.
pub spec fn arity(definition: Definition) -> Int? {
  if definition.body is :annotation(_) { none } else { definition.parameters.size }
}

// Every name in the type leads to a definition that takes those arguments, or to one of the
// `own_count` parameters of the definition that it's written in.
pub spec fn is_linked(checked: Type, arities: [Int?], own_count: Int) -> Bool {
  match checked {
    :scalar(_) => true
    :list(inner) | :optional(inner) => is_linked(inner, arities, own_count)
    :map(key, value) => is_linked(key, arities, own_count) and is_linked(value, arities, own_count)
    :parameter(place) => place < own_count
    :named(id, arguments) => id < arities.size
      and arities[id] == arguments.size
      and every argument in arguments { is_linked(argument, arities, own_count) }
  }
}

pub spec fn are_linked(types: [Type?], arities: [Int?], own_count: Int) -> Bool {
  every each in types {
    if each is some(checked) { is_linked(checked, arities, own_count) }
  }
}
