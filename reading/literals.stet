// Decodes the text of number and quoted tokens, and encodes quoted ones.

must not panic

const digits = ascii_set("0123456789")
const hex_digits = ascii_set("0123456789abcdefABCDEF")

// Says whether the text is written as a whole number, whatever its size.
pub fn is_integer(text: Str) -> Bool {
  (body, radix) = digits_and_radix(text)
  not body.is_empty() and body.skip(0, if radix == 16 { hex_digits } else { digits }) == body.size
}

// Says whether the text is written as a decimal number, whatever its size.
pub fn is_decimal(text: Str) -> Bool {
  _ = text.parse_float() catch problem { return problem is :too_large }
  true
}

// Returns none if the text isn't a whole number, or is too large for an i128.
pub fn integer(text: Str) -> i128? {
  (body, radix) = digits_and_radix(text)
  if body.is_empty() { return none }
  var magnitude: i128 = 0
  for byte in body.bytes {
    magnitude = try (try magnitude.checked_mul(radix)).checked_add(try byte.to_digit(radix))
  }

  if text.starts_with("-") { -magnitude } else { magnitude }
}

fn digits_and_radix(text: Str) -> (Str, Int) {
  unsigned = text.trim_prefix("-")
  if unsigned.strip_prefix("0x") is some(body) { (body, 16) } else { (unsigned, 10) }
}

// `offset` counts the characters that come before the backslash.
pub data BadEscape { offset: Int }

// Returns what the text between a pair of quotes stands for.
pub fn unescape(contents: Str) -> Text fails BadEscape {
  claim if fails BadEscape(bad) { 0 <= bad.offset <= contents.size }

  var text = "", rest = contents
  while rest.find('\\') is some(at) {
    text.add(rest[..at])
    (char, size) = escape(rest[at + 1..])
      else fail BadEscape { offset: contents.char_count() - rest[at..].char_count() }

    text.push_char(char)
    rest = rest[at + 1 + size..]
  }

  text + rest
}

// Reads what follows a backslash, and returns its character and its size in bytes.
fn escape(rest: Str) -> (Char, Size)? {
  match try rest.get(0) {
    '"' => ('"', 1)
    '\\' => ('\\', 1)
    'n' => ('\n', 1)
    'r' => ('\r', 1)
    't' => ('\t', 1)
    'u' => {
      code = try rest.strip_prefix("u\{")
      size = try code.find('}')
      (try Char.of(try u32.of(try code[..size].bytes.parse_digits(16))), size + 3)
    }
    else => none
  }
}

// Returns what to write between a pair of quotes for a text.
pub fn escaped(text: Str) -> Text {
  var contents = ""
  for char in text.chars {
    match char {
      '"' => contents.add(`\"`)
      '\\' => contents.add(`\\`)
      '\n' => contents.add(`\n`)
      _ if char.is_unsafe_to_print() => contents.add("\\u\{{Int(char).hex(1)}}")
      else => contents.push_char(char)
    }
  }

  contents
}
