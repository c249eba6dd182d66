// What an accepted schema is made of. schemanote.stet gives these types to callers.

// `source` is an index into the sources that were parsed. Lines and columns start at 1, and a
// column counts characters.
pub data Position { source: Size, line: Int, column: Int }

Position is Ordered

// Includes both of its ends.
pub data NumberRange { first: Int, last: Int, position: Position }

// An index into a Schema's definitions.
pub type DefinitionId = Size

pub type Scalar = bool | i8 | i16 | i32 | i64 | u8 | u16 | u32 | u64 | f32 | f64 | text | bytes
