fn kinds(text: Str) -> List<Text> {
  split(0, text).items.map(token => "{token.kind.name} {token.text}")
}

fn places(text: Str) -> List<(Int, Int)> {
  split(0, text).items.map(token => (token.position.line, token.position.column))
}

expect kinds("") == ["end "]
expect kinds("1 a_1:b?") == ["number 1", "word a_1", "symbol :", "word b", "symbol ?", "end "]

expect kinds("-1.5e-3 0xff 1x -é")
  == ["number -1.5e-3", "number 0xff", "number 1x", "symbol -", "symbol é", "end "]

expect kinds(`"a\"//" "\\"x`) == [`quoted "a\"//"`, `quoted "\\"`, "word x", "end "]
expect kinds("\"a\\\nb") == [`unclosed "a\`, "word b", "end "]

test "a column counts characters, and any kind of line break ends a line" {
  expect places("\u{feff}a \"é\"\tb") == [(1, 1), (1, 3), (1, 7), (1, 8)]
  expect places("a\r\n b\rc\n\n// é") == [(1, 1), (2, 2), (3, 1), (5, 5)]
}

test "a comment belongs to the token below it, or the one before it on its line" {
  tokens = split(0, "// apart\n\n/// one\r\n//\n//   two\na b // after\nc\n// last")
  expect tokens.above.keys() == [0] and tokens.above[0] == ["one", "", "  two"]
  expect tokens.beside.keys() == [1] and tokens.beside[1] == "after"
}

test "every token is found at its position" (pieces: List<Text>) {
  text = "a" + pieces.join("\n").replace("\r", " ")
  lines = text.split('\n').list()
  for token in split(0, text).items {
    line = lines[token.position.line - 1]
    expect line[line.first_chars(token.position.column - 1).size..].starts_with(token.text)
  }
}
