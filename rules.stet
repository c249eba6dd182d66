// The rules that are proved of every Schema, in terms of the model that a generator gets.

import ./model { Body, Definition, NumberRange }

pub spec fn numbers_in(body: Body) -> [Int] {
  match body {
    :record(fields) => fields.map(field => field.number)
    :enum(cases) | :variant(cases) => cases.map(case => case.number)
    :annotation(_) => []
  }
}

pub spec fn is_reserved(number: Int, ranges: [NumberRange]) -> Bool {
  any range in ranges { range.first <= number <= range.last }
}

// No number repeats, or falls in a reserved range.
pub spec fn is_well_numbered(definition: Definition) -> Bool {
  numbers = numbers_in(definition.body)
  every i in 0..numbers.size {
    not is_reserved(numbers[i], definition.reserved)
      and every j in 0..i { numbers[j] != numbers[i] }
  }
}
