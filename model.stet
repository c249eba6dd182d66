// What an accepted schema is made of. schemanote.stet gives these types to callers.

// `source` is an index into the sources that were parsed. Lines and columns start at 1, and a
// column counts characters.
pub data Position { source: Size, line: Int, column: Int }

Position is Ordered

// Includes both of its ends.
pub data NumberRange { first: Int, last: Int, position: Position }
