import schemanote { Break, Hurts, Position, Source }
import ./helpers { break_kinds, break_lines, comparison_of, schema_of }

const shop: [u8] = embed "../demo/shop.schema"

test "the sample has no breaks with itself" {
  schema = schema_of(try shop.utf8())
  expect schemanote.compare(schema, schema).breaks.is_empty()
}

test "a type that's gone has only an old position" {
  expect comparison_of(`record A {} record B {}`, `record A {}`).breaks == [
    Break {
      kind: :removed_type,
      hurts: Hurts { old_data: true },
      message: "the new version has no type for `B`",
      number: none,
      old_position: Position { source: 0, line: 1, column: 20 },
      new_position: none,
    },
  ]
}

test "a type that changes its form is one break, whatever else changes in it" {
  expect break_lines(
    `record A { 1 a: u8; reserved 2; } enum B { 0 b; } variant C<T> { 1 c: T; }`,
    `record C { 2 d: u8; } record B {} enum A { 2 b; }`,
  )
    == [
      "new:1:40: `A` changes from a record to an enum, which hurts old data and old readers (see old:1:8)",
      "new:1:30: `B` changes from an enum to a record, which hurts old data and old readers (see old:1:40)",
      "new:1:8: `C` changes from a variant with 1 type parameter to a record, which hurts old data and old readers (see old:1:59)",
    ]
}

expect break_kinds(`record A<T> {}`, `record A<T, U> {}`)
  == ["changed_form: old data and old readers"]

expect break_kinds(`enum A { 0 a; } variant B { 0 b; }`, `variant A { 0 a; } enum B { 0 b; }`) == []

test "an annotation isn't a type" {
  expect break_kinds(`annotation a: u8; annotation B; annotation c;`, `annotation a; record B {}`)
    == []
  expect break_kinds(`record A {}`, `annotation A;`) == ["removed_type: old data"]
}

test "types pair by full name, whether its parts are namespaces or types" {
  expect break_kinds(`namespace a.b; record C {}`, `record a { record b { record C {} } }`) == []
  expect break_lines(`record a { record C {} }`, `namespace a; record C {}`)
    == ["old:1:8: the new version has no type for `a`, which hurts old data"]
}

test "each position is in its own version's sources" {
  (a, b) = (`namespace a; record A {}`, `namespace b; record B {} record C {}`)
  earlier = schemanote.parse([Source { name: "a1", text: a }, Source { name: "b1", text: b }])
  later = schemanote.parse([
    Source { name: "b2", text: "namespace b;\nrecord B<T> \{}" },
    Source { name: "a2", text: a },
  ])

  expect "{schemanote.compare(earlier, later)}".lines() == [
    "b2:2:8: `b.B` changes from a record to a record with 1 type parameter, which hurts old data and old readers (see b1:1:21)",
    "b1:1:33: the new version has no type for `b.C`, which hurts old data",
  ]
}

test "a message keeps the last 200 bytes of a full name" {
  (a, b, c) = (each(1, 100), each(1, 97, 98, 99, 300), each(1, 196, 197, 198, 199, 200, 201))
  parts = ["a".repeat(a), "b".repeat(b), "c".repeat(c)]
  text = "namespace {parts[0]}; record {parts[1]} \{ record {parts[2]} \{} }"
  full_name = parts.join(".")
  shown = if full_name.size <= 200 { full_name } else { "…{full_name.last_bytes(200)}" }
  expect comparison_of(text, "").breaks[1].message == "the new version has no type for `{shown}`"
}
