// Splits a text into tokens, and finds the comments that touch them.
//
// This never fails. A character that has no use becomes a token too, so that the parser can say
// what it expected there.

import unicode
import ../model { Position }

// A word or a number is anything that starts like one, such as `in-progress` or `1x`. Whoever reads
// it decides if it's valid. A `quoted` token includes its quotes, and an `unclosed` one runs to the
// end of its line.
pub type TokenKind = word | number | quoted | unclosed | symbol | end

pub type Token {
  pub readonly kind: TokenKind,
  pub readonly text: Str,
  pub readonly position: Position,
  pub readonly starts_line: Bool,
}
  claim (@kind is :end) == @text.is_empty()
  claim if @kind is :quoted {
    @text.size >= 2 and @text[0] == '"' and @text[@text.size - 1] == '"'
  }
  claim 1 <= @position.column <= Size.largest() + 1

// Returns the place just after the token.
pub fn Token.end(self) -> Position {
  Position { ..@position, column: @position.column + @text.char_count() }
}

// Names the token for a message. A terminal may show that, so no control character is repeated.
pub fn Token.described(self) -> Text {
  match @kind {
    :word | :number => "`{@text}`"
    :quoted => "a quoted text"
    :unclosed => "a quote that isn't closed on its line"
    :end => "the end of the text"
    :symbol if @text[0] is '!'..='~' => "`{@text}`"
    :symbol => "the character U+{Int(@text.char_list()[0]).hex(4).upper_ascii()}"
  }
}

// The last token is always the `end`. The maps hold comments by the index of a token: the lines
// directly above it, and the one that follows it on its line.
pub data Tokens { items: List<Token>, above: Map<Int, List<Str>>, beside: Map<Int, Str> }

pub spec fn Tokens.are_of(self, source: Int) -> Bool {
  @items.size > 0 and every at, token in @items {
    token.position.source == source and (token.kind is :end) == (at == @items.size - 1)
  }
}

const word_bytes = ascii_set_where(c => c is 'a'..='z' | 'A'..='Z' | '0'..='9' | '_')
const line_breaks = ascii_set("\r\n")

pub fn is_name(text: Str) -> Bool {
  not text.is_empty() and not text[0].is_digit() and text.skip(0, word_bytes) == text.size
}

// Returns a word up to its first character that no name may have.
pub fn stem(word: Str) -> Str { word[..word.skip(0, word_bytes)] }

pub fn split(source: Size, text: Str) -> Tokens {
  claim never panics
  claim terminates
  claim result.are_of(source)

  var tokens = Tokens { items: [], above: Map(), beside: Map() }
  var rest = text.trim_prefix("\u{feff}"), line = 1, column = 1
  var comment_lines = List<Str>(), has_token = false, has_comment = false
  while rest.get(0) is some(first) {
    if line_breaks.has(first) {
      // A blank line parts a comment from what follows it.
      if not has_comment { comment_lines.clear() }
      rest = rest[if rest.starts_with("\r\n") { 2 } else { 1 }..]
      line += 1
      column = 1
      has_token = false
      has_comment = false
    } else if first is ' ' | '\t' {
      rest = rest[1..]
      column += 1
    } else if rest.starts_with("//") {
      comment = rest[..rest.find_in(line_breaks) else rest.size]
      if has_token {
        tokens.beside[tokens.items.size - 1] = comment_text(comment)
      } else {
        comment_lines.push(comment_text(comment))
      }

      rest = rest[comment.size..]
      column += comment.char_count()
      has_comment = true
    } else {
      if not comment_lines.is_empty() {
        tokens.above[tokens.items.size] = replace(edit comment_lines, [])
      }

      (kind, size) = measure(rest)
      position = Position { source, line, column }
      tokens.items.push(Token { kind, text: rest[..size], position, starts_line: not has_token })
      column += rest[..size].char_count()
      rest = rest[size..]
      has_token = true
    }
  }

  position = Position { source, line, column }
  tokens.items.push(Token { kind: :end, text: "", position, starts_line: not has_token })
  tokens
}

// Drops the slashes and one space, and so keeps any further indentation.
fn comment_text(comment: Str) -> Str { comment.trim_start_chars("/").trim_prefix(" ").trim_end() }

// Returns the kind and the size in bytes of the token that `rest` starts with.
fn measure(rest: Str) -> (TokenKind, Size) {
  first = rest[0]
  if first.is_digit() or (first == '-' and rest.get(1) is some('0'..='9')) {
    (:number, number_size(rest))
  } else if word_bytes.has(first) {
    (:word, word_size(rest))
  } else if first == '"' {
    measure_quoted(rest)
  } else {
    (:symbol, rest.first_chars(1).size)
  }
}

// A word runs on over what no name may have but an author may try, or `in-progress` and `in-review`
// would both seem to declare `in`.
fn word_size(rest: Str) -> Size {
  var size = rest.skip(0, word_bytes)
  while rest[size..].chars.first() is some(char) and (char == '-' or is_letter(char)) {
    size = rest.skip(size + char.utf8_size(), word_bytes)
  }

  size
}

// A message repeats a word, so this leaves out the letters that can't be seen.
fn is_letter(char: Char) -> Bool { unicode.is_letter(char) and not char.is_unsafe_to_print() }

fn number_size(rest: Str) -> Size {
  for at in 1..rest.size {
    is_exponent_sign = rest[at] is '+' | '-' and rest[at - 1] is 'e' | 'E'
    if not (word_bytes.has(rest[at]) or rest[at] == '.' or is_exponent_sign) { return at }
  }

  rest.size
}

fn measure_quoted(rest: Str) -> (TokenKind, Size) {
  var is_escaped = false
  for at in 1..rest.size {
    if line_breaks.has(rest[at]) { return (:unclosed, at) }
    if rest[at] == '"' and not is_escaped { return (:quoted, at + 1) }
    is_escaped = rest[at] == '\\' and not is_escaped
  }

  (:unclosed, rest.size)
}
