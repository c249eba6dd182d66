// What the texts say, before any name is looked up. It borrows from them.
//
// A text with syntax mistakes has a tree too, which records what was lost. The later checks use
// that to keep quiet about whatever may only follow from the loss.

import ../model { NumberRange, Position }

pub data Name { text: Str, position: Position }

// A dotted name. With a leading dot, it starts from the outermost scope.
pub data NamePath { is_absolute: Bool, parts: List<Name>, position: Position } where parts.size > 0

pub fn NamePath.written(self) -> Text {
  "{if @is_absolute { "." } else { "" }}{@parts.map(part => part.text).join(".")}"
}

pub data TypeName {
  path: NamePath,
  arguments: List<TypeName>,
  length: WrittenLength?,
  is_optional: Bool,
}

// A number after a type's arguments. It has no value if it isn't whole, or is too large to hold.
pub data WrittenLength { value: i128?, position: Position }

pub data Literal { form: Form, position: Position }

// What a value looks like. Its type decides what it means, and whether `braces` are a record or a
// map. A `malformed` number or text has been reported.
pub type Form =
  | word(Str)
  | number(Str)
  | quoted(Text)
  | case(Name, Literal?)
  | brackets(List<Literal>)
  | braces(List<(Literal, Literal)>)
  | malformed

pub data AnnotationUse { path: NamePath, argument: Literal? }

// What's attached to a namespace, a declaration or a member.
pub data Preface { annotations: List<AnnotationUse> = [], comment_lines: List<Text> = [] }

// A field or a case. All of them are written alike, and the declaration's kind says which parts one
// may have. A broken member had a syntax mistake, and holds the parts that came before it.
pub data Member {
  number: MemberNumber?,
  name: Name,
  type_name: TypeName? = none,
  default: Literal? = none,
  preface: Preface = Preface {},
  is_broken: Bool = false,
  // If so, `name` is only the first word of what was written, and may not be the one that was
  // meant.
  has_doubtful_name: Bool = false,
}

// Says whether a value of the record has to give this field. A broken one may have had a default.
pub fn Member.is_required(self) -> Bool {
  not @is_broken and @default is none and @type_name?.is_optional is some(false)
}

pub data MemberNumber { value: Int, position: Position }

pub type Kind = record | enum | variant | annotation

pub data Declaration {
  // This is none if the keyword was misspelled.
  kind: Kind?,
  name: Name,
  // An index into the Tree's declarations.
  parent: Size?,
  parameters: List<Name> = [],
  preface: Preface = Preface {},
  // If an annotation takes a value, that's its one member, which has no number.
  members: List<Member> = [],
  reserved: List<NumberRange> = [],
  reserved_names: List<Name> = [],
  // If so, its kind or its parameters aren't known, so no use of it can be judged.
  has_broken_head: Bool = false,
  // Whether any of its body may have been lost to a syntax mistake.
  has_gaps: Bool = false,
  // A value isn't told that these are unknown fields or cases, since the author may have meant to
  // declare them. They're the words that were skipped in the body, and the stems of its members'
  // bad names.
  excused_member_names: Set<Text> = Set(),
}

pub data File {
  namespace: List<Name> = [],
  preface: Preface = Preface {},
  has_broken_namespace: Bool = false,
}

// Holds a File for each source, and the declarations of all of them in the order they were written.
pub data Tree {
  files: List<File> = [],
  declarations: List<Declaration> = [],
  // These aren't reported as unknown types or annotations, since the author may have meant to
  // declare them. They're the skipped words that could be declarations, the stems of declared names
  // that are bad, and the names directly inside a declaration that's never closed.
  excused_names: Set<Text> = Set(),
}

// Each declaration is in one of the files, and comes after the one that it's nested in.
pub spec fn Tree.is_ordered(self) -> Bool {
  every id, declaration in @declarations {
    declaration.name.position.source < @files.size
      and if declaration.parent is some(parent) { parent < id }
  }
}

// The tree has lost nothing to a syntax mistake, and each member has the parts that its kind needs.
pub spec fn Tree.is_whole(self) -> Bool {
  @excused_names.size == 0
    and (every file in @files { not file.has_broken_namespace and file.preface.is_whole() })
    and every declaration in @declarations { declaration.is_whole() }
}

pub spec fn Declaration.is_whole(self) -> Bool {
  @kind is some(kind)
    and not @has_broken_head
    and not @has_gaps
    and @excused_member_names.size == 0
    and @preface.is_whole()
    and (kind is not :annotation or @members.size <= 1)
    and every member in @members { member.is_whole(kind) }
}

pub spec fn Member.is_whole(self, kind: Kind) -> Bool {
  has_its_parts = match kind {
    :record => @number is not none and @type_name is not none
    :enum => @number is not none and @type_name is none and @default is none
    :variant => @number is not none and @default is none
    :annotation => @type_name is not none and @default is none
  }

  has_its_parts
    and not @is_broken
    and not @has_doubtful_name
    and @preface.is_whole()
    and if @default is some(literal) { literal.is_whole() }
}

pub spec fn Preface.is_whole(self) -> Bool {
  every written in @annotations {
    if written.argument is some(literal) { literal.is_whole() }
  }
}

pub spec fn Literal.is_whole(self) -> Bool {
  match @form {
    :word(_) | :number(_) | :quoted(_) | :case(_, none) => true
    :case(_, some(payload)) => payload.is_whole()
    :brackets(items) => every item in items { item.is_whole() }
    :braces(entries) => every entry in entries { entry.0.is_whole() and entry.1.is_whole() }
    :malformed => false
  }
}
