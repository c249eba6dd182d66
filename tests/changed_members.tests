import ./helpers { break_kinds, break_lines, comparison_of }

test "a safe release has no breaks" {
  expect break_lines(
    `record Order { 1 id: u64; 2 note: text?; 3 count: u8 = 1; reserved 10 to 19; }`,
    `record Order { 3 count: u8 = 2; 1 order_id: u64; 4 tags: list<Tag> = []; reserved 2, 10 to 14, 15 to 30; } enum Tag { 0 gift; }`,
  ) == []
}

test "fields and cases come and go" {
  expect break_lines(
    `record A { 1 id: u64; 2 sku: text; 3 n: u8 = 0; } enum S { 0 open; 1 held; }`,
    `record A { 1 id: u64; 3 n: u8; 4 price: i64; } variant S { 0 open; 2 paid: A; reserved 1; }`,
  )
    == [
      "new:1:8: field 2 `sku` of `A` is removed, and was required, which hurts old readers (see old:1:25)",
      "new:1:8: field 2 `sku` of `A` is removed, and its number isn't reserved, which hurts history (see old:1:25)",
      "new:1:25: field 3 `n` of `A` loses its default, which hurts history (see old:1:38)",
      "new:1:34: field 4 `price` of `A` is added, and is required, which hurts old data (see old:1:8)",
      "new:1:56: case 1 `held` of `S` is removed, which hurts old data (see old:1:70)",
      "new:1:70: case 2 `paid` of `S` is added, which hurts old readers (see old:1:56)",
    ]
}

test "a field can come or go only if it can be filled" {
  (field, can_be_filled) = each(
    ("u8", false),
    ("list<u8>", false),
    ("T", false),
    ("list<u8?>", false),
    ("u8 = 0", true),
    ("T?", true),
    ("u8? = 1", true),
  )

  holding = "record A<T> \{ 1 a: {field}; }"
  expect break_kinds(`record A<T> {}`, holding)
    == if can_be_filled { [] } else { ["added_field: old data"] }
  expect break_kinds(holding, `record A<T> { reserved 1; }`)
    == if can_be_filled { [] } else { ["removed_field: old readers"] }
}

test "a case can't come or go, even with an optional payload" {
  expect break_lines(`variant V { 0 a; 2 c: u8?; }`, `variant V { 0 a; 1 b: u8?; reserved 2; }`)
    == [
      "new:1:20: case 1 `b` of `V` is added, which hurts old readers (see old:1:9)",
      "new:1:9: case 2 `c` of `V` is removed, which hurts old data (see old:1:20)",
    ]
}

test "putting a field in and renumbering the rest breaks each number whose name moved" {
  expect break_lines(
    `record P { 1 first: text; 2 last: text; }`,
    `record P { 1 title: text = ""; 2 first: text; 3 last: text = ""; }`,
  )
    == [
      "new:1:14: field 1 `first` of `P` is renamed `title`, while `first` is now 2, which hurts old data and old readers (see old:1:14)",
      "new:1:34: field 2 `last` of `P` is renamed `first`, while `last` is now 3, which hurts old data and old readers (see old:1:29)",
    ]
}

expect break_kinds(
  `record P { 1 first: text; 2 last: text; }`,
  `record P { 1 first: text; 2 surname: text; }`,
) == []

test "a new name that had another number is a break too" {
  expect break_lines(`enum E { 1 a; 2 b; }`, `enum E { 1 b; 2 c; }`) == [
    "new:1:12: case 1 `a` of `E` is renamed `b`, while `b` was 2, which hurts old data and old readers (see old:1:12)",
    "new:1:17: case 2 `b` of `E` is renamed `c`, while `b` is now 1, which hurts old data and old readers (see old:1:17)",
  ]
}

test "a field that can be filled can't move to another number, unless it takes a new name" {
  old_text = `record A { 1 n: u8 = 0; }`
  expect break_lines(old_text, `record A { 2 n: u8 = 0; reserved 1; }`) == [
    "new:1:8: field 1 `n` of `A` moves to number 2, which hurts old data and old readers (see old:1:14)",
  ]
  expect break_kinds(old_text, `record A { 2 m: u8 = 0; reserved 1; }`) == []
}

test "a required field that moves keeps its other breaks" {
  found = comparison_of(`record A { 1 n: u8; }`, `record A { 2 n: u8; }`).breaks
  expect found.map(each => (each.number, each.kind, "{each.hurts}")) == [
    (1, :removed_field, "old readers"),
    (1, :moved_name, "old data and old readers"),
    (1, :unreserved_number, "history"),
    (2, :added_field, "old data"),
  ]
}

test "a field that moves onto another's number breaks both numbers" {
  expect break_lines(`record A { 1 a: u8?; 2 b: u8?; }`, `record A { 2 a: u8?; reserved 1; }`) == [
    "new:1:8: field 1 `a` of `A` moves to number 2, which hurts old data and old readers (see old:1:14)",
    "new:1:14: field 2 `b` of `A` is renamed `a`, while `a` was 1, which hurts old data and old readers (see old:1:24)",
  ]
}

test "a case that moves is only removed and added" {
  keyword = each("enum", "variant")
  expect break_kinds("{keyword} A \{ 1 n; }", "{keyword} A \{ 2 n; reserved 1; }")
    == ["removed_case: old data", "added_case: old readers"]
}

test "the types and defaults of members that swap names aren't compared" {
  expect break_kinds(`record A { 1 a: u8 = 0; 2 b: text; }`, `record A { 2 a: u8 = 0; 1 b: text; }`)
    == ["moved_name: old data and old readers", "moved_name: old data and old readers"]
}

test "a field can lose its default only if it's optional" {
  expect break_lines(
    `record A { 1 a: u8 = 0; 2 b: u8? = 0; 3 c: u8 = 0; 4 d: u8; }`,
    `record A { 1 a: u8; 2 b: u8?; 3 c: u8 = 1; 4 d: u8 = 0; }`,
  ) == ["new:1:14: field 1 `a` of `A` loses its default, which hurts history (see old:1:14)"]
}

test "order, comments, annotations and reserved names don't matter" {
  expect break_kinds(
    "annotation x; record A \{ @x 1 a: u8; // One.\n 2 b: u8; reserved \"c\"; } enum E \{ 0 e; }",
    "enum E \{ 0 e; } annotation x: u8; @x(1) record A \{ 2 c: u8; 1 a: u8; reserved \"b\"; }",
  ) == []
}
