import schemanote { Source }
import ./helpers { fields_of, kinds_in, mistakes_in, places_in, schema_of }

test "types are linked across texts" {
  schema = schemanote.parse([
    Source {
      name: "orders",
      text: `namespace shop.orders; record Order { 1 lines: Page<Line>?; record Line {} }`,
    },
    Source {
      name: "common",
      text: `namespace shop; record Page<T> { 1 items: map<Key, list<T>>; } enum Key { 0 a }`,
    },
  ])

  expect schema.files.map(file => file.namespace) == ["shop.orders", "shop"]
  expect [0, 1, 2, 3].map(id => schema.full_name(id))
    == ["shop.orders.Order", "shop.orders.Order.Line", "shop.Page", "shop.Key"]
  expect fields_of(schema, "shop.orders.Order")[0].field_type
    == :optional(:named(2, [:named(1, [])]))
  expect schema.type_text(2, fields_of(schema, "shop.Page")[0].field_type)
    == "map<shop.Key, list<T>>"
  expect schema.find(each("shop", "Page", "shop.Page.T", "", "shop..Page")) is none
}

test "a type is written with a leading dot where a nearer name hides it" {
  schema = schema_of(`
    record Item {}
    record T {}
    record Order<T> { record Item {} 1 a: .Item; 2 b: Item; 3 c: list<.T>; 4 d: T; }
    `)

  owner = try schema.find("Order")
  expect fields_of(schema, "Order").map(field => schema.type_text(owner, field.field_type))
    == [".Item", "Order.Item", "list<.T>", "T"]
  expect schema.find(".Item") == 0
}

expect schemanote.parse([]).definitions.is_empty() and schema_of("").definitions.is_empty()

test "a refusal names each mistake's text, in order" {
  _ = schemanote.parse([
    Source { name: "one", text: "record A \{\n  1 b: Bee;\n}" },
    Source { name: "two", text: "record A \{ 1 c i32; }" },
  ]) catch refused {
    expect "{refused}".lines() == [
      "one:2:8: nothing named `Bee` is in scope",
      "two:1:8: `A` is already declared in this scope (see one:1:8)",
      "two:1:16: expected `:`, but found `i32`",
    ]

    return
  }

  expect false
}

test "a type takes as many arguments as it has parameters" {
  expect mistakes_in(`record P<T> { 1 a: P?; 2 b: T<u8>; 3 c: map<u8>; }`) == [
    "1:20 type_arguments: `P` takes 1 type argument, but was given 0",
    "1:29 type_arguments: `T` takes 0 type arguments, but was given 1",
    "1:41 type_arguments: `map` takes 2 type arguments, but was given 1",
  ]
}

expect kinds_in(`record A { 1 a: X<Y, list<Z>>; }`)
  == ["unknown_name", "unknown_name", "unknown_name"]

expect kinds_in(`record record { 1 enum: namespace?; 2 reserved: u8; record namespace {} }`)
  .is_empty()

expect kinds_in(`enum E<T> { 0 a; }`) == ["syntax"]
expect kinds_in(`record A<T, T> { 1 a: T; }`) == ["duplicate_name"]

test "a map's key is something that every language can compare" {
  key = each("f32", "f64", "u8?", "list<u8>", "T", "A<u8>")
  expect kinds_in("record A<T> \{ 1 a: map<{key}, Unknown>; }") == ["map_key", "unknown_name"]
}

test "a map's key is only judged once it has no mistake of its own" {
  expect places_in([`record A { 1 m: map<list<int, 2>, text>; }`]) == ["1:1:26 unknown_name"]
  expect places_in([`record A { 1 m: map<list<u8, 2>, text>; }`]) == ["1:1:21 map_key"]
}

expect kinds_in(`variant V { 1 a; } record A { 1 m: map<V, u8>; }`) == ["map_key"]
expect kinds_in(`record A<T> { 1 a: A.T; 2 b: .A.T; }`) == ["misused_name", "misused_name"]

test "a name that a syntax mistake hid isn't reported as unknown" {
  broken = each(
    `struct B<T> { record C {} }`,
    `record B<T { record C {} }`,
    `record B<> { 1 x: u8; record C {} }`,
    "record Z \{ 1 z:\n record B \{} }",
    "record Z \{ 1 record B \{} }",
    `record 3 B { record C {} }`,
    `1 B { record C {} }`,
    `1 annotation B;`,
  )

  expect kinds_in("{broken}\nrecord A \{ 1 a: B<u8, u8>; 2 b: B.C; 3 c: Other; }")
    == ["syntax", "unknown_name"]
}

test "a type whose name starts with a digit isn't checked" {
  expect places_in([`record 3DPoint { 1 x: Nope; 1 y: u8; } record B { 1 b: Other; }`])
    == ["1:1:8 syntax", "1:1:56 unknown_name"]
}

test "the start of a type's bad name hides that unknown name, and no other" {
  expect mistakes_in(`record date-range {} record B { 1 born: date; 2 b: Other; }`) == [
    "1:8 syntax: `date-range` can't be a name, which has only ASCII letters, digits and `_`",
    "1:52 unknown_name: nothing named `Other` is in scope",
  ]
}

test "a word in another language's comment hides that unknown name in every text" {
  expect places_in(["# date\nrecord A \{}", `record B { 1 born: date; 2 b: Other; }`])
    == ["1:1:1 syntax", "2:1:31 unknown_name"]
}

test "a hyphen in a field's name hides no unknown type" {
  expect places_in([`record A { 1 date-added: u32; } record B { 1 born: date; }`])
    == ["1:1:14 syntax", "1:1:52 unknown_name"]
}

test "a hyphen in a case's name hides no unknown type or annotation in another text" {
  expect places_in([
    `enum Kind { 0 string-list; }`,
    `namespace other; record B { 1 a: string; @string 2 b: u8; }`,
  ]) == ["1:1:15 syntax", "2:1:34 unknown_name", "2:1:43 unknown_name"]
}

test "a field that's left outside its record hides no unknown type" {
  expect kinds_in(`record A { 1 born: date; } 2 date: u32;`) == ["unknown_name", "syntax"]
}

test "a broken namespace doesn't make its names unknown, or repeated" {
  _ = schemanote.parse([
    Source { name: "a", text: "{each("package a.b;", "namespace a..b;")} record A \{ 1 b: B; }" },
    Source { name: "b", text: `namespace a.b; record B { 1 a: A?; 2 c: .a.b.A?; }` },
    Source { name: "c", text: `record A {}` },
  ]) catch refused {
    expect refused.mistakes.map(found => found.kind) == [:syntax]
    return
  }

  expect false
}
