import schemanote { Scalar }
import ./drawn_values { bounds }
import ./helpers { break_kinds, break_lines, comparison_of, fields_of, rename, schema_of }

// Says what it hurts to change a field's type.
fn hurt_by(old_type: Str, new_type: Str) -> Text {
  text = "record A<T, U> \{ 1 f: TYPE; } record Box<T> \{} enum E \{ 0 a; } enum F \{ 0 a; }"
  found = comparison_of(text.replace("TYPE", old_type), text.replace("TYPE", new_type)).breaks
  expect found.size <= 1 and found.all(each => each.kind is :changed_type)
  found.first().map(each => "{each.hurts}") else "nothing"
}

test "a type that only widens hurts old readers, and the way back hurts old data" {
  (narrow, wide) = each(
    ("u8", "u8?"),
    ("u8", "u16?"),
    ("u8?", "i16?"),
    ("T", "T?"),
    ("E", "E?"),
    ("list<f32>", "list<f64?>?"),
    ("list<u8, 3>", "list<u16>?"),
    ("list<list<T, 2>, 3>", "list<list<T>, 3>"),
    ("Box<list<u8, 1>>", "Box<list<u8>>"),
    ("map<u8, E>", "map<u16, E>"),
    ("map<E, u8>", "map<E, u16>"),
    ("Box<Box<u8>>", "Box<Box<u16>?>"),
    ("A<T, u8>?", "A<T, u16>?"),
  )

  expect hurt_by(narrow, wide) == "old readers" and hurt_by(wide, narrow) == "old data"
  expect hurt_by(narrow, narrow) == "nothing" and hurt_by(wide, wide) == "nothing"
}

test "any other change of type hurts both" {
  (one, other) = each(
    ("u8?", "u16"),
    ("T", "U"),
    ("E", "F"),
    ("E", "u8"),
    ("u8", "list<u8>"),
    ("bytes", "list<u8>"),
    ("list<u8>", "Box<u8>"),
    ("list<u8?>", "list<u8>?"),
    ("list<u8>", "list<u16, 3>"),
    ("list<list<u8, 2>, 3>", "list<list<u8, 3>, 2>"),
    ("u8", "list<u8, 1>"),
    ("A<u8, u16>?", "A<u16, u8>?"),
  )

  expect hurt_by(one, other) == "old data and old readers"
  expect hurt_by(other, one) == "old data and old readers"
}

test "a list with a length reads as one with the same length or with none" {
  found = comparison_of(
    `record A { 1 a: list<u8, 3>; 2 b: list<u8>; 3 c: list<u8, 3>; 4 d: list<u8, 3>; 5 e: list<u8, 3>; }`,
    `record A { 1 a: list<u8>; 2 b: list<u8, 3>; 3 c: list<u8, 4>; 4 d: list<u16, 3>; 5 e: list<u8, 0x3>; }`,
  )

  expect found.breaks.map(each => "{each.kind.name}: {each.message}: {each.hurts}") == [
    "changed_type: field 1 `a` of `A` changes from `list<u8, 3>` to `list<u8>`: old readers",
    "changed_type: field 2 `b` of `A` changes from `list<u8>` to `list<u8, 3>`: old data",
    "changed_type: field 3 `c` of `A` changes from `list<u8, 3>` to `list<u8, 4>`: old data and old readers",
    "changed_type: field 4 `d` of `A` changes from `list<u8, 3>` to `list<u16, 3>`: old readers",
  ]
}

test "a built-in type reads as just those that hold all its values" {
  (was, now) = (each(Scalar.all), each(Scalar.all))
  reads = match (bounds(was), bounds(now)) {
    (some((low, high)), some((least, greatest))) => least <= low and high <= greatest
    else => was == now or (was, now) == (:f32, :f64)
  }

  expect hurt_by(was.name, now.name).contains("old data") == not reads
  expect hurt_by(now.name, was.name).contains("old readers") == not reads
}

test "a break inside a named type is reported there, and not at its uses" {
  found = comparison_of(
    `record Page<T> { 1 items: list<T>; } record A { 1 a: u8; 2 b: i8; 3 c: f64; 4 d: text?; 5 e: Page<u32>; 6 f: map<u16, u8>; 7 g: Page<text>; }`,
    `record Page<Item> { 1 items: list<Item>; 2 total: u32; } record A { 1 a: i16; 2 b: u64; 3 c: f32; 4 d: text; 5 e: Page<u32?>; 6 f: map<u8, u16>; 7 g: Page<text>; }`,
  )

  expect found.breaks.map(each => "{each.kind.name}: {each.message}: {each.hurts}") == [
    "added_field: field 2 `total` of `Page` is added, and is required: old data",
    "changed_type: field 1 `a` of `A` changes from `u8` to `i16`: old readers",
    "changed_type: field 2 `b` of `A` changes from `i8` to `u64`: old data and old readers",
    "changed_type: field 3 `c` of `A` changes from `f64` to `f32`: old data",
    "changed_type: field 4 `d` of `A` changes from `text?` to `text`: old data",
    "changed_type: field 5 `e` of `A` changes from `Page<u32>` to `Page<u32?>`: old readers",
    "changed_type: field 6 `f` of `A` changes from `map<u16, u8>` to `map<u8, u16>`: old data and old readers",
  ]
}

test "the same words can come to mean another type" {
  expect break_lines(
    `record Money { 1 cents: i64; } record Invoice { 1 total: Money; }`,
    `record Money { 1 cents: i64; } record Invoice { 1 total: Money; record Money { 1 cents: i64; } }`,
  )
    == [
      "new:1:51: field 1 `total` of `Invoice` changes from `Money` to `Invoice.Money`, which hurts old data and old readers (see old:1:51)",
    ]
}

test "a message says so if both types have the same full text" {
  text = `record R { 1 f: A; } record A {} record B {}`
  found = each(
    comparison_of(`record R<A, B> { 1 f: A; }`, `record R<B, A> { 1 f: A; }`),
    comparison_of(text, text, [rename("A", "B"), rename("B", "A")]),
  )

  expect found.breaks.map(each => each.message)
    == ["field 1 `f` of `R` is still written `A`, but a name in that now means another type"]
}

test "a message leaves out the leading dot that type_text writes" {
  new_text = `record B {} record A { 1 b: .B; record B {} }`
  expect comparison_of(`record B {} record A { 1 b: u8; }`, new_text).breaks
      .map(found => found.message)
    == ["field 1 `b` of `A` changes from `u8` to `B`"]

  schema = schema_of(new_text)
  expect schema.type_text(try schema.find("A"), fields_of(schema, "A")[0].field_type) == ".B"
}

test "a message keeps the last 200 bytes of each name in a type" {
  (size, mark) = each((200, ""), (201, "…"))
  (parameter, name) = ("P".repeat(size), "N".repeat(size))
  start = "record {name} \{} record A<{parameter}>"
  found = comparison_of("{start} \{ 1 a: {parameter}; }", "{start} \{ 1 a: {name}?; }").breaks
  expect found.map(each => each.message)
    == ["field 1 `a` of `A` changes from `{mark}{"P".repeat(200)}` to `{mark}{"N".repeat(200)}?`"]
}

test "gaining or losing a payload hurts both, even an optional one" {
  (bare, holding) = (`enum V { 0 a; }`, `variant V { 0 a: u8?; }`)
  expect break_lines(bare, holding) == [
    "new:1:15: case 0 `a` of `V` changes from no payload to `u8?`, which hurts old data and old readers (see old:1:12)",
  ]
  expect break_kinds(holding, bare) == ["changed_type: old data and old readers"]
}

test "a use's arguments are compared unless their count changes" {
  old_text = `record A { 1 b: Box<u8>; } record Box<T> { 1 v: T; }`
  changed_form = "changed_form: old data and old readers"
  expect break_kinds(old_text, `record A { 1 b: Box<text, u8>; } record Box<T, U> {}`)
    == [changed_form]
  expect break_kinds(old_text, `record A { 1 b: Box?; } record Box {}`)
    == ["changed_type: old readers", changed_form]
  expect break_kinds(old_text, `record A { 1 b: Box<u16>; } variant Box<T> { 1 v: T; }`)
    == ["changed_type: old readers", changed_form]
}

expect break_kinds(`record A { 1 a: u8? = 1; }`, `record A { 1 b: u8; }`)
  == ["changed_type: old data", "lost_default: history"]
