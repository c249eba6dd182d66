// What an author is told about a schema that's refused.

import ./model { Position }

pub type MistakeKind =
  | syntax
  | too_deep
  | duplicate_name
  | unknown_name
  | misused_name
  | type_arguments
  | map_key
  | duplicate_number
  | reserved_number
  | reserved_name
  | backward_range
  | no_finite_value
  | too_complex
  | bad_value
  | endless_default
  | repeated_annotation

// `related` has the other places that take part, such as the first use of a repeated number.
pub data Mistake {
  kind: MistakeKind,
  position: Position,
  message: Text,
  related: List<Position> = [],
}

// How many bytes of a name a message keeps. A long one is cut, since many messages may repeat it.
pub const max_name_size = 200

// Sets a name off for a message.
pub fn quote(name: Str) -> Text {
  if name.size <= max_name_size { "`{name}`" } else { "`{name.first_bytes(max_name_size)}…`" }
}
