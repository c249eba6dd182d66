// What an accepted schema is made of. schemanote.stet gives these types to callers.
//
// Each `comment` has the attached comment's lines without their slashes, or is empty.

// `source` is an index into the sources that were parsed. Lines and columns start at 1, and a
// column counts characters.
pub data Position { source: Size, line: Int, column: Int }

Position is Ordered

// Includes both of its ends.
pub data NumberRange { first: Int, last: Int, position: Position }

// An index into a Schema's definitions.
pub type DefinitionId = Size

pub type Scalar = bool | i8 | i16 | i32 | i64 | u8 | u16 | u32 | u64 | f32 | f64 | text | bytes

pub const max_length = 4_294_967_295

pub type Length = Int where 1 <= it <= max_length

// A `list` with a length always has exactly that many items. A `parameter` is an index into the
// parameters of the definition that the type is written in. A `named` type has an argument for each
// parameter of its definition.
pub type Type =
  | scalar(Scalar)
  | list(Type, Length?)
  | map(Type, Type)
  | optional(Type)
  | parameter(Size)
  | named(DefinitionId, List<Type>)

// An optional's value is `absent`, or else a value of its inner type. An f32 is held exactly, as an
// F64.
//
// A `record` lists the fields that were written, in the order of their indexes in its Body. Each of
// the others has its own default, or else is absent. A `case` has an index in its Body too.
pub type Value =
  | absent
  | bool(Bool)
  | integer(i128)
  | float(F64)
  | text(Text)
  | bytes(List<u8>)
  | list(List<Value>)
  | map(List<(Value, Value)>)
  | record(DefinitionId, List<(Size, Value)>)
  | case(DefinitionId, Size, Value?)

// A use of an annotation. It has a value if its definition has a type.
pub data Annotation { definition: DefinitionId, value: Value?, position: Position }

pub data Field {
  number: Int,
  name: Text,
  field_type: Type,
  default: Value?,
  annotations: List<Annotation>,
  comment: Text,
  position: Position,
}

// An enum's cases have no payload.
pub data Case {
  number: Int,
  name: Text,
  payload: Type?,
  annotations: List<Annotation>,
  comment: Text,
  position: Position,
}

// Fields and cases are in the order they were written. An annotation has the type of its value, if
// it takes one.
pub type Body = record(List<Field>) | enum(List<Case>) | variant(List<Case>) | annotation(Type?)

pub data Definition {
  name: Text,
  // The definition that this one is nested in.
  parent: DefinitionId?,
  parameters: List<Text>,
  body: Body,
  reserved: List<NumberRange>,
  reserved_names: List<Text>,
  annotations: List<Annotation>,
  comment: Text,
  position: Position,
}

// `namespace` is dotted, and empty if the text names none. The annotations and the comment are the
// namespace's.
pub data File { name: Text, namespace: Text, annotations: List<Annotation>, comment: Text }
