// Finds where a broken annotation ends, so that what follows it on its line can still be read.

part of parser

// Skips to what follows the broken annotations at `start`. Returns false, and skips nothing, if the
// mistake isn't in those or their end can't be found.
fn Parser.skip_annotations(edit self, start: Size, place: Place) -> Bool {
  proved require @has_reported() and start <= @at and @has_place(place)
  claim if result { @at > start } else { @at == old @at }

  next = @after_annotation(start) else return false

  // A broken item is skipped from its start, since the mistake may be anywhere in it. Stray text
  // comes after annotations that were read in full, whose words only use names and excuse none.
  if place is not :stray_text { @at = start }
  while @at < next { @skip_token(place) }
  true
}

// If the mistake that was just found is in the annotations at `start`, returns where a declaration,
// a namespace or another annotation follows it. Returns none if a bracket or a quote isn't closed.
fn Parser.after_annotation(edit self, start: Size) -> Size? {
  claim @at == old @at
  claim if result is some(next) { start < next and @at <= next < @tokens.items.size }

  if @text_at(start) != "@" { return none }
  if @bracket_sizes is none { @bracket_sizes = @measure_brackets() }
  var at = start + 1
  while @tokens.items.get(at) is some(token) {
    decreases @tokens.items.size - at

    if at < @at {
      // If anything else was read, the mistake is in the item that the annotations are on.
      if token.text is not "@" | "." | "(" and @text_at(at - 1) is not "@" | "." { return none }
    } else if token.text == "@" or @starts_declaration_or_namespace(at) {
      return at
    } else if @is_past_annotation(at) {
      return none
    }

    if token.text is "(" | "[" | "\{" { at += try @bracket_sizes?.get(at) }
    at += 1
  }

  none
}

// Says whether a token that's outside the annotation's brackets can't be part of it. A member or
// another language's comment could hold words that only look like a declaration.
fn Parser.is_past_annotation(self, at: Size) -> Bool {
  proved require 0 < at < @tokens.items.size

  token = @tokens.items[at]
  last = @tokens.items[at - 1]
  is_keyword_next = @is_keyword(at + 1) or @text_at(at + 1) == "namespace"
  starts_member = token.kind is :number and @is_word(at + 1) and not is_keyword_next
  is_comment_mark = token.text == "#" or (token.text == "/" and @text_at(at + 1) == "*")
  starts_comment = is_comment_mark and token.position != last.end()
  is_outside = token.starts_line or last.text == ";" or token.text == "}"
  starts_member or starts_comment or is_outside or token.kind is :unclosed
}

// For each opening bracket that's closed, says how many tokens later that is. A search from each
// broken annotation would take quadratic time if none were closed.
fn Parser.measure_brackets(self) -> Map<Size, Size> {
  var sizes = Map<Size, Size>(), open = List<Size>()
  for at, token in @tokens.items {
    // A bracket that's still open at the next declaration was forgotten, whatever comes later.
    if token.kind is :unclosed or (token.starts_line and @starts_declaration_or_namespace(at)) {
      open.clear()
    }

    if token.text is "(" | "[" | "\{" { open.push(at) }
    if token.text is ")" | "]" | "}" and open.pop() is some(opener) {
      if "{@text_at(opener)}{token.text}" is "()" | "[]" | "\{}" {
        sizes[opener] = at - opener
      } else {
        open.clear()
      }
    }
  }

  sizes
}
