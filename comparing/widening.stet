// Decides whether what was written as one type can be read as another.

must only panic explicitly

import ../model { DefinitionId, Scalar, Type }
import ../release_rules { scalar_widens, widens }

// `partners` has the reader's definition for each of the writer's. What's inside a named type isn't
// looked at, since a break in there is reported there.
pub fn reads_as(written: Type, wanted: Type, partners: [DefinitionId?]) -> Bool {
  claim result == widens(written, wanted, partners)

  match (written, wanted) {
    (:optional(inner), :optional(wider)) => reads_as(inner, wider, partners)
    (_, :optional(wider)) => reads_as(written, wider, partners)
    (:scalar(scalar), :scalar(wider)) => holds_all_of(wider, scalar)
    (:list(item, length), :list(wider, wanted_length)) =>
      (wanted_length is none or wanted_length == length) and reads_as(item, wider, partners)
    (:map(key, item), :map(wider_key, wider_item)) =>
      reads_as(key, wider_key, partners) and reads_as(item, wider_item, partners)
    (:parameter(place), :parameter(other)) => place == other
    (:named(id, arguments), :named(other, wider)) => {
      if partners.get(id) != some(some(other)) { return false }

      // A change in the count of parameters is a break of the generic type's own.
      if arguments.size != wider.size { return true }
      for at, argument in arguments {
        if not reads_as(argument, wider[at], partners) { return false }
      }

      true
    }
    else => false
  }
}

fn holds_all_of(wider: Scalar, scalar: Scalar) -> Bool {
  claim result == scalar_widens(scalar, wider)

  wider == scalar or match wider {
    :u16 => scalar is :u8
    :u32 => scalar is :u8 | :u16
    :u64 => scalar is :u8 | :u16 | :u32
    :i16 => scalar is :i8 | :u8
    :i32 => scalar is :i8 | :i16 | :u8 | :u16
    :i64 => scalar is :i8 | :i16 | :i32 | :u8 | :u16 | :u32
    :f64 => scalar is :f32
    :bool | :i8 | :u8 | :f32 | :text | :bytes => false
  }
}
