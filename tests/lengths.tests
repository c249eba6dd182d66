import ./helpers { fields_of, kinds_in, mistakes_in, schema_of }

const out_of_range = "type_arguments: a list's length has to be a whole number from 1 to 4294967295"

// The type starts in column 17.
fn with_type(written: Str) -> Text { "record A \{ 1 a: {written}; } record Box<T> \{}" }

test "a generator gets each list's length, and it's written back in decimal" {
  schema = schema_of(
    `record Pose { 1 at: list<f32, 3> = [0, 0, 1]; 2 turn: list<list<f64, 0x2>, 2>?; 3 tags: list<text> = []; }`
  )

  types = fields_of(schema, "Pose").map(field => field.field_type)
  expect types[0] == :list(:scalar(:f32), 3) and types[2] == :list(:scalar(:text), none)
  expect types.map(held => schema.type_text(0, held))
    == ["list<f32, 3>", "list<list<f64, 2>, 2>?", "list<text>"]
}

test "a length is written as any other integer is, and may have a comma after it" {
  (written, length) = each(("1", 1), ("010", 10), ("0xFFFFffff", 4_294_967_295), ("\n3,\n", 3))
  expect fields_of(schema_of(with_type("list<u8, {written}>")), "A")[0].field_type
    == :list(:scalar(:u8), length)
}

expect fields_of(schema_of(with_type("list<u8,>")), "A")[0].field_type == :list(:scalar(:u8), none)

expect mistakes_in(
  `record A { 1 a: list<u8, 0>; 2 b: list<u8, 4294967296>; 3 c: list<u8, 2.5>; 4 d: list<u8, 4294967295>; }`
) == ["1:26 {out_of_range}", "1:44 {out_of_range}", "1:71 {out_of_range}"]

test "any other number is one mistake, and nothing that follows from it is another" {
  number = each("-1", "-0", "0x0", "0x100000000", "3.0", "1e3", "0x", "3x", "1..3", "9".repeat(60))
  expect mistakes_in(with_type("list<A, {number}> = [1]")) == ["1:25 {out_of_range}"]
}

test "a length on another type is one mistake, at the number" {
  (name, arguments) = each(("Box", "u8"), ("map", "u8, u8"), ("map", "u8"))
  start = "{name}<{arguments}, "
  expect mistakes_in(with_type("{start}{each("3", "0")}> = 1"))
    == ["1:{17 + start.size} type_arguments: `{name}` takes no length, and only a list does"]
}

test "a length comes once, and after the item's type" {
  (written, found) = each(
    ("list<3>", "1:22 syntax: expected a type, but found `3`"),
    ("list<3, u8>", "1:22 syntax: expected a type, but found `3`"),
    ("bytes<16>", "1:23 syntax: expected a type, but found `16`"),
    ("map<u8, 3, u8>", "1:25 syntax: expected a type, but found `3`"),
    ("map<u8, 2list<u8>>", "1:25 syntax: expected a type, but found `2list`"),
    ("list<u8, 3, 4>", "1:29 syntax: expected `>`, but found `4`"),
    ("list<u8, 3", "1:27 syntax: expected `>`, but found `;`"),
    ("list<u8, u8, 3>", "1:17 type_arguments: `list` takes 1 type argument, but was given 2"),
  )

  expect mistakes_in(with_type(written)) == [found]
}

test "a length's mistake hides none that's independent of it" {
  (written, kinds): (Str, List<Text>) = each(
    ("list<Missing, 0>", ["unknown_name", "type_arguments"]),
    ("list<list<u8, 0>, 0>", ["type_arguments", "type_arguments"]),
    ("map<f32, u8, 3>", ["map_key", "type_arguments"]),
    ("Box<u8, u8, 3>", ["type_arguments", "type_arguments"]),
    ("List<u8, 0>", ["unknown_name", "type_arguments"]),
    ("List<u8, 3>", ["unknown_name"]),
  )

  expect kinds_in(with_type(written)) == kinds
}

test "the next member's number isn't taken for an unfinished type's length" {
  name = each("list", "map")
  expect kinds_in("record A \{\n  1 a: {name}<u8,\n  2 b: u8 = 300;\n}") == ["syntax", "bad_value"]
}

test "a wrong count is one mistake, and the items are still checked" {
  expect mistakes_in(`record A { 1 v: list<u8, 3> = [1, 300]; 2 w: list<u8, 1> = []; }`) == [
    "1:31 bad_value: expected a list of 3 items, but found 2 items",
    "1:35 bad_value: expected a whole number from 0 to 255, but found `300`",
    "1:60 bad_value: expected a list of 1 item, but found 0 items",
  ]
}

test "an annotation's value is counted too, through a generic type" {
  start = `record Two<T> { 1 both: list<T, 2>; } annotation span: Two<u8>;`
  expect mistakes_in("{start} @span(\{both: [1, 2, 3]}) record A \{}")
    == ["1:78 bad_value: expected a list of 2 items, but found 3 items"]
  expect kinds_in("{start} @span(\{both: [1, 2]}) record A \{}").is_empty()
}

test "a list is counted wherever it is in a value" {
  field = each(
    "list<u8, 2>? = ITEMS",
    "list<list<u8, 2>> = [[1, 2], ITEMS]",
    "map<u8, list<u8, 2>> = \{1: ITEMS}",
    "One<list<u8, 2>> = .it(ITEMS)",
  )

  text = with_type(field) + "variant One<T> \{ 1 it: T; }"
  expect kinds_in(text.replace("ITEMS", "[1, 2,]")).is_empty()
  expect kinds_in(text.replace("ITEMS", each("[]", "[1]", "[1, 2, 3]"))) == ["bad_value"]
}

test "an item with a mistake still counts" {
  expect kinds_in(with_type("list<u8, 3> = [1x, 300, 1]")) == ["syntax", "bad_value"]
}

expect mistakes_in(with_type("list<u8, 4294967295> = [1]"))
  == ["1:40 bad_value: expected a list of 4294967295 items, but found 1 item"]

expect mistakes_in(with_type("list<u8, 3> = 1"))
  == ["1:31 bad_value: expected a list of 3 items, but found `1`"]

expect mistakes_in(with_type("list<u8> = 1"))
  == ["1:28 bad_value: expected a list, such as `[]`, but found `1`"]

expect kinds_in(with_type("list<A?, 2> = [none, \{}]")) == ["endless_default"]
