// Builds the model from a tree in which no check found a mistake.

import ./model { Body, Case, Definition, Field, File, Type, Value }
import ./reading/syntax { Declaration, Member }

pub fn file(name: Str, written: syntax.File) -> File {
  File { name, namespace: written.namespace.map(part => part.text).join(".") }
}

pub fn definition(written: Declaration, types: [Type?], defaults: [Value?]) -> Definition {
  count = written.members.size
  body: Body = match written.kind else panic("a misspelled keyword is a mistake") {
    :record =>
      :record(List.filled_by(count, at => field(written.members[at], types[at], defaults[at])))
    :enum => :enum(List.filled_by(count, at => case(written.members[at], none)))
    :variant => :variant(List.filled_by(count, at => case(written.members[at], types[at])))
  }

  Definition {
    name: written.name.text,
    parent: written.parent,
    parameters: written.parameters.map(name => copy name.text),
    body,
    reserved: written.reserved,
    reserved_names: written.reserved_names.map(name => copy name.text),
    position: written.name.position,
  }
}

fn field(written: Member, linked: Type?, default: Value?) -> Field {
  if written.default is not none and default is none {
    panic("a default that isn't kept is a mistake")
  }

  Field {
    number: number_of(written),
    name: written.name.text,
    field_type: linked else panic("a type that isn't linked is a mistake"),
    default,
    position: written.name.position,
  }
}

fn case(written: Member, payload: Type?) -> Case {
  if written.type_name is not none and payload is none {
    panic("a type that isn't linked is a mistake")
  }

  Case {
    number: number_of(written),
    name: written.name.text,
    payload,
    position: written.name.position,
  }
}

fn number_of(written: Member) -> Int {
  written.number?.value else panic("a missing number is a mistake")
}
