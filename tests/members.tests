import ./helpers { kinds_in, mistakes_in, places_in, schema_of }

test "repeated and reserved numbers and names are all reported" {
  expect mistakes_in("""
    record A \{
      1 a: u8;
      0x1 b: u8;
      7 a: u8;
      9223372036854775807 old: u8;
      reserved 5 to 7, 100 to max, 9 to 8, "old";
    }
    """)
    == [
      "3:3 duplicate_number: the number 1 is already used by `a`",
      "4:3 reserved_number: the number 7 is reserved",
      "4:5 duplicate_name: `A` already has a member named `a`",
      "5:3 reserved_number: the number 9223372036854775807 is reserved",
      "5:23 reserved_name: the name `old` is reserved",
      "6:32 backward_range: the range 9 to 8 runs backward",
    ]
}

test "a mistake points to the range or the name that's reserved" {
  _ = schema_of("enum A \{\nreserved 1, 5 to 7, \"a\";\n6 a; }") catch refused {
    expect "{refused}".lines() == [
      "a:3:1: the number 6 is reserved (see a:2:13)",
      "a:3:3: the name `a` is reserved (see a:2:21)",
    ]

    return
  }

  expect false
}

test "enums and variants follow the same rules" {
  expect kinds_in("{each("enum", "variant")} A \{ 0 a; 0 b; 1 a; 2 c; reserved 2; }")
    == ["duplicate_number", "duplicate_name", "reserved_number"]
}

test "a nested declaration has numbers of its own, and ranges may overlap" {
  schema = schema_of(
    `record A { reserved 3 to 9, 2 to 4, "x", "x"; 1 a: u8; record B { 1 a: u8; 3 x: u8; } }`
  )
  expect schema.definitions[0].reserved.map(range => (range.first, range.last)) == [(3, 9), (2, 4)]
}

expect kinds_in(`record A { 1 a: u8; 1 b u8; }`) == ["duplicate_number", "syntax"]

test "fields that start with the same word before a syntax mistake aren't called repeats" {
  expect places_in([`record A { 1 text name; 2 text email; 2 user.id: u8; 3 user.name: text; }`])
    == [
      "1:1:19 syntax",
      "1:1:32 syntax",
      "1:1:39 duplicate_number",
      "1:1:45 syntax",
      "1:1:60 syntax",
    ]
}

test "a name is still a repeat if the syntax mistake comes later" {
  expect places_in([`record A { 1 a: u8; 2 a: list<; }`])
    == ["1:1:23 duplicate_name", "1:1:31 syntax"]
}

test "an enum's cases aren't called repeats for their first words" {
  expect kinds_in(`enum E { 0 in progress; 1 in review; 2 in; }`) == ["syntax", "syntax"]
}

test "a value's field is the one that surely has its name" {
  fields = each("1 text name; 2 text: u8;", "2 text: u8; 1 text name;")
  value = each("\{text: 300}", "\{}")
  expect kinds_in("record P \{ {fields} } record B \{ 1 p: P = {value}; }")
    == ["syntax", "bad_value"]
}

test "a value may give a field by a word that's in doubt, and still lack another" {
  expect mistakes_in(`record P { 1 x u8; 2 y: u8; } record B { 1 p: P = {x: 1}; }`)[1..]
    == ["1:51 bad_value: this `P` lacks `y`"]
}

test "a message cuts a name that's declared elsewhere at 200 bytes" {
  (size, ending) = each((200, ""), (201, "…"))
  expect mistakes_in("enum A \{ 0 {"a".repeat(size)};\n0 b; }")
    == ["2:1 duplicate_number: the number 0 is already used by `{"a".repeat(200)}{ending}`"]
}

type Small = Int where 0 <= it <= 12

test "the mistakes are those that comparing every pair finds" (
  numbers: List<Small>,
  ranges: List<(Small, Small)>,
) {
  var text = "record A \{", expected = List<Text>()
  for at, number in numbers {
    text.add("{number} f{at}: u8;")
    if numbers[..at].has(number) { expected.push("duplicate_number") }
    if ranges.any(((first, last)) => first <= number <= last) { expected.push("reserved_number") }
  }

  for (first, last) in ranges {
    text.add("reserved {first} to {last};")
    if first > last { expected.push("backward_range") }
  }

  expect kinds_in(text + "}") == expected
}
