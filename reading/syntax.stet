// What the texts say, before any name is looked up. It borrows from them.

import ../model { NumberRange, Position }

pub data Name { text: Str, position: Position }

// A dotted name. With a leading dot, it starts from the outermost scope.
pub data NamePath { is_absolute: Bool, parts: List<Name>, position: Position }

pub fn NamePath.written(self) -> Text {
  "{if @is_absolute { "." } else { "" }}{@parts.map(part => part.text).join(".")}"
}

pub data TypeName { path: NamePath, arguments: List<TypeName>, is_optional: Bool }

// A field or a case. All of them are written alike, and the declaration's kind says which parts one
// may have.
pub data Member { number: Int, number_position: Position, name: Name, type_name: TypeName? = none }

pub type Kind = record | enum | variant

pub data Declaration {
  kind: Kind,
  name: Name,
  // An index into the Tree's declarations.
  parent: Size?,
  parameters: List<Name> = [],
  members: List<Member> = [],
  reserved: List<NumberRange> = [],
  reserved_names: List<Name> = [],
}

pub data File { namespace: List<Name> = [] }

// Holds a File for each source, and the declarations of all of them in the order they were written.
pub data Tree { files: List<File> = [], declarations: List<Declaration> = [] }
