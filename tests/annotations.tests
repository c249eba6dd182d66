import schemanote { Annotation, Schema }
import ./helpers { fields_of, kinds_in, mistakes_in, places_in, schema_of }

fn names(schema: Schema, annotations: [Annotation]) -> List<Text> {
  annotations.map(annotation => schema.full_name(annotation.definition))
}

test "annotations are linked and checked wherever they stand" {
  schema = schema_of("""
    @label("file") namespace app;
    annotation label: text;
    @old annotation old;

    @old @label("outer")
    record R \{
      annotation label: Range;
      record Range \{ 1 low: u8 = 0; 2 high: u8; }
      @label(\{high: 9}) @app.label("field") 1 a: u8;
    }

    enum E \{ @old 0 a; }
    """)

  expect schema.files[0].annotations.map(annotation => annotation.value) == [some(:text("file"))]
  expect schema.definitions[0].body == :annotation(:scalar(:text))
  expect schema.definitions[1].body == :annotation(none)
  expect names(schema, schema.definitions[1].annotations) == ["app.old"]
  expect names(schema, schema.definitions[2].annotations) == ["app.old", "app.label"]

  on_field = fields_of(schema, "app.R")[0].annotations
  expect names(schema, on_field) == ["app.R.label", "app.label"]
  expect on_field[0].value == :record(4, [(1, :integer(9))])

  :enum(cases) = schema.definitions[5].body else panic("E is an enum")
  expect names(schema, cases[0].annotations) == ["app.old"]
    and cases[0].annotations[0].value is none
}

test "each misuse of an annotation is reported" {
  expect mistakes_in("""
    annotation old; annotation size: u8;
    @olde @R @u8
    @old(1) @size
    record R \{
      @size(256) @.size(1) 1 a: old;
    }
    """)
    == [
      "2:2 unknown_name: nothing named `olde` is in scope",
      "2:8 misused_name: `R` is a type, and not an annotation",
      "2:11 misused_name: `u8` is a type, and not an annotation",
      "3:2 bad_value: `old` takes no value",
      "3:10 bad_value: `size` needs a value in parentheses",
      "5:9 bad_value: expected a whole number from 0 to 255, but found `256`",
      "5:15 repeated_annotation: `.size` is already on this",
      "5:29 misused_name: `old` is an annotation, and not a type",
    ]
}

test "a use isn't blamed for a mistake in the annotation's declaration" {
  declared =
    each("annotation a: ;", "annotation a: Unknown;", "annotation a(text);", "anotation a: text;")
  expect kinds_in("{declared}\n@a(1) record R \{}").size == 1
}

test "a syntax mistake after a value with a case and braces in it is one mistake" {
  broken = each(
    "@a([.c(1), \{}])\n1 x u8;",
    "@a([.c(1), \{}])\n@b\n1 x u8;",
    "@b 1 x: list<u8> = [.c(1), \{}, ?];",
    "@a([.c(1), \{}])\nannotation c: ;",
  )

  // No value is checked against an unknown type.
  text = "annotation a: Unknown; annotation b; record A \{\n{broken}\n}"
  expect kinds_in(text) == ["unknown_name", "syntax"]
}

expect kinds_in(`annotation a: R; record R { 1 r: R; }`) == ["no_finite_value"]

test "a declaration on the line of a broken annotation is checked" {
  expect mistakes_in(`annotation tag: u8; @tag(1, 2) record A { 1 x: Nope; 1 y: u8; }`) == [
    "1:27 syntax: expected `)`, but found `,`",
    "1:48 unknown_name: nothing named `Nope` is in scope",
    "1:54 duplicate_number: the number 1 is already used by `x`",
  ]
}

test "a broken annotation hides the field that comes next on its line, and no other" {
  expect mistakes_in(`annotation tag: u8; record A { @tag(1, 2) 1 x: Nope; 2 y: Nope; }`) == [
    "1:38 syntax: expected `)`, but found `,`",
    "1:59 unknown_name: nothing named `Nope` is in scope",
  ]
}

test "a broken annotation hides its item's earlier annotations" {
  expect mistakes_in(`annotation tag: u8; @nope @tag(1, 2) record A { 1 x: Nope; }`) == [
    "1:33 syntax: expected `)`, but found `,`",
    "1:54 unknown_name: nothing named `Nope` is in scope",
  ]
}

// The words after the number are taken for a member's name, even past the annotation's end.
test "a number that ends a broken annotation keeps a broken item from excusing a name" {
  (value, kinds): (Str, List<Text>) =
    each(("5", ["syntax", "syntax", "unknown_name"]), ("x", ["syntax", "syntax"]))
  expect kinds_in("record A \{ @tag = {value} annotation b: ; } @b record B \{}") == kinds
}

test "only outside a body does a stray word after an annotation excuse an unknown name" {
  user = `annotation tag; record User { 1 born: date; }`
  expect kinds_in("@tag = date record A \{} {user}") == ["syntax"]
  expect kinds_in("@tag(date, 2) record A \{} {user}") == ["syntax", "unknown_name"]
  expect kinds_in("record B \{ @tag = date record A \{} } {user}") == ["syntax", "unknown_name"]
}

test "a broken annotation before a namespace gets no other text blamed" {
  expect places_in([
    `@tag(1, 2) namespace n; annotation tag: u8; record A {}`,
    `record A { 1 a: n.A; }`,
  ]) == ["1:1:7 syntax"]
}

test "a number in a broken annotation isn't taken for a member's" {
  (before, after) = each(("", ""), ("record Outer \{", "}"))
  text = "{before} {each("@3d", "@tag = 5")} record A \{ 1 x: Nope; } {after}"
  expect kinds_in(text) == ["syntax", "unknown_name"]
}

test "nothing else on a broken annotation's line is taken for a declaration" {
  line = each(
    "@tag(1, 2) 1 x list<u8>;",
    "@tag(1, 2) # the record of an order, by @ann",
    "@tag /* one record each */ 1 x: u8;",
    "@tag record 3D extends B \{}",
  )

  expect kinds_in("annotation tag; record A \{\n{line}\n2 y: Nope; }") == ["syntax", "unknown_name"]
}

test "a bracket that's never closed isn't paired with an extra one on another item" {
  expect kinds_in("@tag(1\nrecord A \{ 1 x: Nope; }\n@tag 2) record B \{}")
    == ["syntax", "unknown_name", "syntax"]
}
