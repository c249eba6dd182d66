// Builds the model from a tree in which no check found a mistake.

must only panic explicitly

import ./checks/annotations { OnDeclaration }
import ./checks/members
import ./checks/values
import ./model { Annotation, Body, Case, Definition, Field, File, Type, Value }
import ./text_rules
import ./reading/syntax { Declaration, Member }
import ./rules
import ./value_rules

pub fn file(name: Str, written: syntax.File, annotations: [Annotation]) -> File {
  File {
    name,
    namespace: written.namespace.map(part => part.text).join("."),
    annotations,
    comment: written.preface.comment_lines.join("\n"),
  }
}

pub fn definition(
  written: Declaration,
  types: [Type?],
  defaults: [Value?],
  applied: OnDeclaration,
) -> Definition {
  proved require written.is_whole() and types.size == written.members.size
  proved require every at, member in written.members {
    (member.type_name is none) == (types[at] is none)
  }

  proved require defaults.size == written.members.size
    and applied.members.size == written.members.size
  proved require every at, member in written.members {
    (member.default is none) == (defaults[at] is none)
  }

  claim if members.has_good_numbers(written) { rules.is_well_numbered(result) }
  claim if members.has_good_names(written) { rules.is_well_named(result) }
  claim rules.types_in(result.body) == types
  claim value_rules.outline(result.body) == values.outline(written, types)
  claim if result.body is :record(fields) {
    every at, kept in fields { identical(kept.default, defaults[at]) }
  }

  claim identical(result.annotations, applied.own)
  claim every at, kept in rules.annotations_in(result.body) {
    at < applied.members.size and identical(kept, applied.members[at])
  }

  claim text_rules.is_as_written(written, result)
  claim never panics

  count = written.members.size
  body: Body = match written.kind else panic("a misspelled keyword is a mistake") {
    :record => :record(
      List.filled_by(
        count,
        at => field(written.members[at], types[at], defaults[at], applied.members[at]),
      )
    )
    :enum =>
      :enum(List.filled_by(count, at => case(written.members[at], none, applied.members[at])))
    :variant => :variant(
      List.filled_by(count, at => case(written.members[at], types[at], applied.members[at]))
    )
    :annotation if count == 0 => :annotation(none)
    :annotation => :annotation(types[0] else panic("a type that isn't linked is a mistake"))
  }

  Definition {
    name: written.name.text,
    parent: written.parent,
    parameters: written.parameters.map(name => copy name.text),
    body,
    reserved: written.reserved,
    reserved_names: written.reserved_names.map(name => copy name.text),
    annotations: applied.own,
    comment: written.preface.comment_lines.join("\n"),
    position: written.name.position,
  }
}

fn field(written: Member, linked: Type?, default: Value?, annotations: [Annotation]) -> Field {
  proved require written.number is not none and linked is not none

  Field {
    number: number_of(written),
    name: written.name.text,
    field_type: linked else panic("a type that isn't linked is a mistake"),
    default,
    annotations,
    comment: written.preface.comment_lines.join("\n"),
    position: written.name.position,
  }
}

fn case(written: Member, payload: Type?, annotations: [Annotation]) -> Case {
  proved require written.number is not none

  Case {
    number: number_of(written),
    name: written.name.text,
    payload,
    annotations,
    comment: written.preface.comment_lines.join("\n"),
    position: written.name.position,
  }
}

fn number_of(written: Member) -> Int {
  proved require written.number is not none

  written.number?.value else panic("a missing number is a mistake")
}
