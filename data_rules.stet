// Says what data a version writes and reads, and why a type that suits another reads its data. Only
// claims use this.

import ./model { Definition, DefinitionId, Scalar, Type }
import ./release_rules {
  can_read_all, has_slot, is_record, keeps_all_history, scalar_widens, slots, widens,
}
import ./rules { are_linked, heads, is_linked, is_reserved, types_in }
import ./value_rules { can_hold, substituted, without_optionals }

// It has the numbers of fields and cases, and no names. Of the scalars, only an integer's value
// decides whether it can be read.
pub spec type Data =
  | absent
  | bool
  | integer(Int)
  | f32
  | f64
  | text
  | bytes
  | list(List<Data>)
  | map(List<(Data, Data)>)
  | record(List<(Int, Data)>)
  | case(Int, Data?)

// How well data has to match a type. Each asks less than the one before.
pub spec type Match =
  // It has every field, and no other.
  | written
  // It may lack a field that can be filled, and have one whose number is now reserved.
  | inherited
  // It may lack a field that can be filled, and have any unknown one.
  | readable

spec fn is_scalar(stored: Data, scalar: Scalar) -> Bool {
  match stored {
    :bool => scalar is :bool
    :integer(number) => can_hold(scalar, number)
    :f32 => scalar is :f32 | :f64
    :f64 => scalar is :f64
    :text => scalar is :text
    :bytes => scalar is :bytes
    :absent | :list(_) | :map(_) | :record(_) | :case(_, _) => false
  }
}

spec fn has_right_numbers(given: [(Int, Data)], record: Definition, how: Match) -> Bool {
  (every slot in slots(record.body) {
    (any field in given { field.0 == slot.number }) or (how is not :written and slot.can_be_filled)
  })
    and every field in given {
      has_slot(record, field.0)
        or how is :readable
        or (how is :inherited and is_reserved(field.0, record.reserved))
    }
}

pub spec fn matches(stored: Data, wanted: Type, known: [Definition], how: Match) -> Bool {
  bare = without_optionals(wanted)
  match stored {
    :absent => wanted is :optional(_)
    :bool | :integer(_) | :f32 | :f64 | :text | :bytes =>
      bare is :scalar(scalar) and is_scalar(stored, scalar)
    :list(items) => bare is :list(item_type, length)
      and (length is none or length == items.size)
      and every item in items { matches(item, item_type, known, how) }
    :map(pairs) => bare is :map(key_type, item_type) and every pair in pairs {
      matches(pair.0, key_type, known, how) and matches(pair.1, item_type, known, how)
    }
    :record(given) => bare is :named(id, arguments)
      and id < known.size
      and is_record(known[id])
      and has_right_numbers(given, known[id], how)
      and every field in given {
        every slot in slots(known[id].body) {
          if slot.number == field.0 {
            slot.held is some(held) and matches(field.1, substituted(held, arguments), known, how)
          }
        }
      }
    :case(number, payload) => bare is :named(id, arguments)
      and id < known.size
      and not is_record(known[id])
      and has_slot(known[id], number)
      and every slot in slots(known[id].body) {
        if slot.number == number {
          if payload is some(inner) {
            slot.held is some(held) and matches(inner, substituted(held, arguments), known, how)
          } else {
            slot.held is none
          }
        }
      }
  }
}

pub proof fn matches_less(
  stored: Data,
  wanted: Type,
  known: [Definition],
  how: Match,
  looser: Match,
) {
  require (how is :written or looser is :readable) and matches(stored, wanted, known, how)
  claim matches(stored, wanted, known, looser)

  match (stored, without_optionals(wanted)) {
    (:list(items), :list(item_type, _)) => {
      prove every item in items { matches(item, item_type, known, looser) } by {
        matches_less(item, item_type, known, how, looser)
      }
    }
    (:map(pairs), :map(key, item)) => {
      prove every pair in pairs {
        matches(pair.0, key, known, looser) and matches(pair.1, item, known, looser)
      } by {
        matches_less(pair.0, key, known, how, looser)
        matches_less(pair.1, item, known, how, looser)
      }
    }
    (:record(fields), :named(id, arguments)) => {
      prove every field in fields {
        every slot in slots(known[id].body) {
          if slot.number == field.0 and slot.held is some(held) {
            matches(field.1, substituted(held, arguments), known, looser)
          }
        }
      } by {
        if slot.held is some(inner) {
          matches_less(field.1, substituted(inner, arguments), known, how, looser)
        }
      }
    }
    (:case(number, some(payload)), :named(id, arguments)) => {
      prove every slot in slots(known[id].body) {
        if slot.number == number and slot.held is some(held) {
          matches(payload, substituted(held, arguments), known, looser)
        }
      } by {
        if slot.held is some(inner) {
          matches_less(payload, substituted(inner, arguments), known, how, looser)
        }
      }
    }
    else => {}
  }
}

pub spec fn are_all_linked(known: [Definition]) -> Bool {
  every definition in known {
    every slot in slots(definition.body) {
      if slot.held is some(held) { is_linked(held, heads(known), definition.parameters.size) }
    }
  }
}

// `from` is a use of a type in the writer's version, and `to` is one in the reader's that it reads
// as, such as a named type and its partner.
pub spec fn corresponds(
  from: Type,
  to: Type,
  writer: [Definition],
  reader: [Definition],
  partners: [DefinitionId?],
) -> Bool {
  is_linked(from, heads(writer), 0)
    and is_linked(to, heads(reader), 0)
    and widens(from, to, partners)
}

proof fn widens_to_optional(from: Type, to: Type, partners: [DefinitionId?]) {
  require widens(from, to, partners)
  claim widens(from, :optional(to), partners)

  if from is :optional(inner) and to is :optional(wide) {
    widens_to_optional(inner, wide, partners)
  }
}

proof fn widens_when_bare(from: Type, to: Type, partners: [DefinitionId?]) {
  require widens(from, to, partners)
  claim widens(without_optionals(from), without_optionals(to), partners)
  claim without_optionals(to) is not :optional(_)

  if to is :optional(wide) {
    widens_when_bare(if from is :optional(inner) { inner } else { from }, wide, partners)
  }
}

proof fn is_linked_when_bare(held: Type, known: [Definition]) {
  require is_linked(held, heads(known), 0)
  claim is_linked(without_optionals(held), heads(known), 0)

  if held is :optional(inner) { is_linked_when_bare(inner, known) }
}

proof fn is_linked_when_substituted(held: Type, arguments: [Type], known: [Definition]) {
  require is_linked(held, heads(known), arguments.size)
  require every argument in arguments { is_linked(argument, heads(known), 0) }
  claim is_linked(substituted(held, arguments), heads(known), 0)

  match held {
    :scalar(_) | :parameter(_) => {}
    :list(inner, _) | :optional(inner) => is_linked_when_substituted(inner, arguments, known)
    :map(key, item) => {
      is_linked_when_substituted(key, arguments, known)
      is_linked_when_substituted(item, arguments, known)
    }
    :named(_, own) => {
      prove every each in own { is_linked(substituted(each, arguments), heads(known), 0) } by {
        is_linked_when_substituted(each, arguments, known)
      }
    }
  }
}

proof fn widens_when_substituted(
  from: Type,
  to: Type,
  given: [Type],
  taken: [Type],
  partners: [DefinitionId?],
) {
  require widens(from, to, partners) and given.size == taken.size
  require every at, each in taken { widens(given[at], each, partners) }
  claim widens(substituted(from, given), substituted(to, taken), partners)

  match to {
    :scalar(_) | :parameter(_) => {}
    :optional(wide) => if from is :optional(inner) {
      widens_when_substituted(inner, wide, given, taken, partners)
    } else {
      widens_when_substituted(from, wide, given, taken, partners)
      widens_to_optional(substituted(from, given), substituted(wide, taken), partners)
    }
    :list(wide, _) => if from is :list(item, _) {
      widens_when_substituted(item, wide, given, taken, partners)
    }
    :map(wide_key, wide) => if from is :map(key, item) {
      widens_when_substituted(key, wide_key, given, taken, partners)
      widens_when_substituted(item, wide, given, taken, partners)
    }
    :named(_, wide) => if from is :named(_, own) and own.size == wide.size {
      prove every at, each in wide {
        widens(substituted(own[at], given), substituted(each, taken), partners)
      } by {
        widens_when_substituted(own[at], each, given, taken, partners)
      }
    }
  }
}

// The two versions, and how well data matches each.
pub spec data Step {
  writer: List<Definition>,
  reader: List<Definition>,
  partners: List<DefinitionId?>,
  before: Match,
  after: Match,
}

pub spec fn Step.is_safe(self) -> Bool {
  are_all_linked(@writer)
    and are_all_linked(@reader)
    and can_read_all(@writer, @reader, @partners)
    and ((@before is :written and @after is :readable)
      or (@before is :inherited
        and @after is :inherited
        and keeps_all_history(@writer, @reader, @partners)
        and avoids_reserved(@reader)))
}

pub spec fn avoids_reserved(known: [Definition]) -> Bool {
  every definition in known {
    every slot in slots(definition.body) { not is_reserved(slot.number, definition.reserved) }
  }
}

// By induction on the data. A member's two types still correspond once their arguments are put in.
pub proof fn carries(stored: Data, from: Type, to: Type, step: Step) {
  require step.is_safe() and corresponds(from, to, step.writer, step.reader, step.partners)
  require matches(stored, from, step.writer, step.before)
  claim matches(stored, to, step.reader, step.after)

  widens_when_bare(from, to, step.partners)
  is_linked_when_bare(from, step.writer)
  is_linked_when_bare(to, step.reader)
  match (stored, without_optionals(from), without_optionals(to)) {
    (:list(items), :list(narrow, _), :list(wide, _)) => {
      prove every item in items { matches(item, wide, step.reader, step.after) } by {
        carries(item, narrow, wide, step)
      }
    }
    (:map(pairs), :map(key, item), :map(wide_key, wide)) => {
      prove every pair in pairs {
        matches(pair.0, wide_key, step.reader, step.after)
          and matches(pair.1, wide, step.reader, step.after)
      } by {
        carries(pair.0, key, wide_key, step)
        carries(pair.1, item, wide, step)
      }
    }
    (:record(fields), :named(id, given), :named(partner, taken)) => {
      prove every field in fields {
        every written in slots(step.writer[id].body) {
          every wanted in slots(step.reader[partner].body) {
            if written.number == field.0
                and wanted.number == field.0
                and written.held is some(narrow)
                and wanted.held is some(wide) {
              matches(field.1, substituted(wide, taken), step.reader, step.after)
            }
          }
        }
      } by {
        if written.held is some(a) and wanted.held is some(b) {
          corresponds_when_substituted(a, b, given, taken, step)
          carries(field.1, substituted(a, given), substituted(b, taken), step)
        }
      }
    }
    (:case(number, some(payload)), :named(id, given), :named(partner, taken)) => {
      prove every written in slots(step.writer[id].body) {
        every wanted in slots(step.reader[partner].body) {
          if written.number == number
              and wanted.number == number
              and written.held is some(narrow)
              and wanted.held is some(wide) {
            matches(payload, substituted(wide, taken), step.reader, step.after)
          }
        }
      } by {
        if written.held is some(a) and wanted.held is some(b) {
          corresponds_when_substituted(a, b, given, taken, step)  // As for a field.
          carries(payload, substituted(a, given), substituted(b, taken), step)
        }
      }
    }
    else => {}
  }
}

// Putting arguments in keeps each side linked, and keeps the one reading as the other.
proof fn corresponds_when_substituted(
  from: Type,
  to: Type,
  given: [Type],
  taken: [Type],
  step: Step,
) {
  require is_linked(from, heads(step.writer), given.size)
    and is_linked(to, heads(step.reader), taken.size)
  require widens(from, to, step.partners) and given.size == taken.size
  require every at, each in taken {
    corresponds(given[at], each, step.writer, step.reader, step.partners)
  }

  claim corresponds(
    substituted(from, given),
    substituted(to, taken),
    step.writer,
    step.reader,
    step.partners,
  )

  is_linked_when_substituted(from, given, step.writer)
  is_linked_when_substituted(to, taken, step.reader)  // The same goes for the reader's side.
  widens_when_substituted(from, to, given, taken, step.partners)
}
