expect integer("007") == 7 and integer("-0x1F") == -31 and integer("-0") == 0
expect is_integer("9".repeat(50)) and integer("9".repeat(50)) is none

test "only digits make an integer" {
  text = each("1.0", "1e3", "0x", "0xg", "1_000", "-", "1f")
  expect not is_integer(text) and integer(text) is none
}

test "an integer reads back in either radix" (number: i32) {
  expect integer("{number}") == i128(number)
  expect integer("0x{Int(number).abs().hex(1)}") == i128(number).abs()
}

expect unescape("") == ""
expect unescape(`é\"\\\n\r\t\u{1F600}!`) == "é\"\\\n\r\t\u{1F600}!"

test "an escape that means nothing is refused at its backslash" {
  escape = each(`\q`, `\é`, `\u41`, `\u{}`, `\u{41`, `\u{d800}`, `\u{110000}`)
  expect unescape("é\\n{escape}") fails BadEscape { offset: 3 }
}
