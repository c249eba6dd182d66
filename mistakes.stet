// What an author is told about a schema that's refused.

import ./model { Position }

pub type MistakeKind = syntax | too_deep

// `related` has the other places that take part, such as the first use of a repeated number.
pub data Mistake {
  kind: MistakeKind,
  position: Position,
  message: Text,
  related: List<Position> = [],
}
