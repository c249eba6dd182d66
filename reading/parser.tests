import ../tests/helpers { mistake_line }

fn tree_of(text: Str) -> Tree {
  var tree = Tree {}
  expect read_source(edit tree, text).is_empty()
  tree
}

// These are only the parser's mistakes, since no name is looked up.
fn parser_mistakes(text: Str) -> List<Text> {
  var tree = Tree {}
  read_source(edit tree, text).map(mistake_line)
}

test "declarations are listed in the order they were written, with their parents" {
  tree = tree_of("""
    namespace shop.orders;
    record Page<T, U,> \{
      1 record: .a.B<T?, list<U>>?;
      enum State \{ 0 open; 0x10 closed };
      reserved 2, 5 to 7, 100 to max, "old";
    }
    variant Shape \{ 1 dot; 2 circle: f64; }
    """)

  expect tree.files[0].namespace.map(part => part.text) == ["shop", "orders"]
  [page, state, shape] = tree.declarations else panic("three declarations")
  expect page.parent is none and state.parent == 0 and shape.parent is none
  expect page.parameters.map(name => name.text) == ["T", "U"]
  expect page.reserved.map(range => (range.first, range.last))
    == [(2, 2), (5, 7), (100, Int.max_value())]
  expect page.reserved_names.map(name => name.text) == ["old"]
  expect state.members.map(member => (member.number?.value else -1, member.name.text))
    == [(0, "open"), (16, "closed")]
  expect shape.members.map(member => member.type_name is none) == [true, false]

  field_type = try page.members[0].type_name
  expect field_type.path.written() == ".a.B" and field_type.is_optional
  expect field_type.arguments.map(argument => argument.is_optional) == [true, false]
}

expect parser_mistakes("record A \{ 1 a i32; }") == ["1:16 syntax: expected `:`, but found `i32`"]
expect parser_mistakes("record A \{ 1 a: i32??; }") == ["1:21 syntax: expected `;`, but found `?`"]

expect parser_mistakes("record A \{ 1 a: list<>; }")
  == ["1:22 syntax: expected a type, but found `>`"]

expect parser_mistakes("record A \{ 1 a\u{1b}: i32; }")
  == ["1:15 syntax: expected `:`, but found the character U+001B"]

expect parser_mistakes(`record A { reserved "a b"; }`)
  == ["1:21 syntax: no field or case could have this name"]

test "a member's number is a whole number that fits an Int" {
  number = each("-1", "1.5", "1x", "9223372036854775808", "9".repeat(60))
  expect parser_mistakes("enum A \{ {number} a; }")
    == ["1:10 syntax: expected a whole number from 0 to 9223372036854775807"]
}

test "nesting is accepted to 100 levels, and refused beyond" {
  depth = each(100, 101, 5_000)
  text = each(
    "record A \{".repeat(depth) + "}".repeat(depth),
    "record A \{ 1 a: {"list<".repeat(depth - 1)}i32{">".repeat(depth - 1)}; }",
    "record A \{ 1 a: u8 = {"[".repeat(depth)}{"]".repeat(depth)}; }",
    "namespace a{".a".repeat(depth - 1)};",
  )

  var tree = Tree {}
  kinds = read_source(edit tree, text).map(mistake => mistake.kind)
  expect if depth == 100 { kinds.is_empty() } else { kinds == [:too_deep] }
}

test "each broken item is reported, and the others are still read" {
  text = """
    record A \{
      1 a i32;
      2 b: list<u8;
      3 c: i32
      d: text;
      5 e: i32
      6 f: i32,
      reserved 7..9, 10;
      # it's not a comment
      11 g: i32;
    }
    struct B \{ 1 a: ; }
    enum C \{ 0 x: i32; y; 2 z }
    """

  expect parser_mistakes(text) == [
    "2:7 syntax: expected `:`, but found `i32`",
    "3:15 syntax: expected `,` or `>`, but found `;`",
    "4:11 syntax: expected `;` after `i32`",
    "5:3 syntax: `d` needs a number before it",
    "6:11 syntax: expected `;` after `i32`",
    "7:11 syntax: expected `;`, but found `,`",
    "8:12 syntax: expected a whole number from 0 to 9223372036854775807, or a range such as `1 to 5`",
    "9:3 syntax: expected a field's or a case's number, but found `#`",
    "12:1 syntax: expected `record`, `enum`, `variant` or `annotation`, but found `struct`",
    "12:17 syntax: expected a type, but found `;`",
    "13:13 syntax: expected `;`, but found `:`",
    "13:20 syntax: `y` needs a number before it",
  ]

  var tree = Tree {}
  _ = read_source(edit tree, text)
  expect tree.declarations.map(found => found.members.map(member => member.name.text).join(""))
    == ["abcdefg", "a", "xyz"]
}

expect parser_mistakes("record A \{ 1 from: u8 2 to: u8; }")
  == ["1:22 syntax: expected `;` after `u8`"]

test "a missing brace doesn't nest the rest of the text" {
  text = "record A \{\n  record Inner \{}\nrecord B \{\n}"
  expect parser_mistakes(text) == ["1:8 syntax: `A` has no closing `}`"]
  var tree = Tree {}
  _ = read_source(edit tree, text)
  expect tree.declarations.map(found => found.parent else -1) == [-1, 0, -1]
}

test "indentation means nothing in a text whose braces match" {
  expect tree_of("record A \{\nrecord B \{\n}\n}").declarations[1].parent == 0
}

test "one slip is one mistake" {
  text = each(
    "record A \{ record B \{ 1 a",
    "record A<T \{ 1 a: T; }",
    "record A\n  1 a: i32;\n}",
    "record A;\nrecord B \{}",
    "record \{ 1 a: i32; 2 b: i32; }",
    "record A \{ oneof \{ 1 a: i32; 2 b: i32; } 3 c: i32; }",
    "record A \{ 1 a: i32; } 2 b: i32; 3 c: i32; }",
    "record A \{ 1 a: \"text; }\nrecord B \{}",
    "/* a record of\n   some words */\nrecord B \{}",
    "record A \{ 1 a: P = \{x: 1; y: 2}; 2 b: u8; }",
    "record A \{\n  1 a: P = \{x: 1;\n  2 b: u8;\n}\nrecord B \{}",
    "record A \{\n  1 a: P = \{\n    x 1,\n    y: \{z: 2},\n  };\n}",
    "record A \{\n  1 a: P = [1, 2;\n}",
    "variant A \{ 1 a: P = \{x: 1}; }",
    "# A license\n@a namespace b;\nrecord B \{}",
    "@a(1 2)\nnamespace b;",
    "record A \{\n  @a(\{x 1})\n  1 a: u8;\n}",
    "record A \{ @a reserved 1; }",
    "record A \{ @a }",
    "record A \{ @a\nnamespace b; }",
    "record A \{\n@a\nrecord B \{}",
    "@a",
    "annotation a: ;\nannotation b;",
    "package a.b;\nrecord B \{}",
    "namespace a..b;\nrecord B \{}",
    "record B \{}\nnamespace a;",
  )

  expect parser_mistakes(text).size == 1
}

test "a default is read without knowing its type" {
  member =
    tree_of(`record A { 1 a: B = {x: [-1.5, .c("\n"),], .d: none}; }`).declarations[0].members[0]
  :braces([(x, list), (d, nothing)]) = (try member.default).form else panic("two entries")
  expect x.form is :word("x") and d.form is :case(_, none) and nothing.form is :word("none")
  :brackets([number, case]) = list.form else panic("two items")
  expect number.form is :number("-1.5")
  expect case.form is :case(name, some(payload))
    and name.text == "c"
    and payload.form == :quoted("\n")
}

expect parser_mistakes(`record A { 1 a: B = [1x, "é\q", 1.2.3, 1e999]; }`) == [
  "1:22 syntax: `1x` isn't a number",
  `1:28 syntax: the escapes are \", \\, \n, \r, \t and \u{…} with a character's code in hex`,
  "1:33 syntax: `1.2.3` isn't a number",
]

table Piece  | text: Str {
  record     | "record"
  enum       | "enum"
  space      | "namespace"
  reserved   | "reserved"
  name       | "a"
  number     | "1"
  open       | "\{"
  close      | "}"
  less       | "<"
  more       | ">"
  colon      | ":"
  comma      | ","
  semicolon  | ";"
  equals     | "="
  at         | "@"
  annotation | "annotation"
  quote      | "\""
  line       | "\n"
}

test "any run of tokens is read to its end, and a loss is always reported" (pieces: List<Piece>) {
  text = pieces.map(piece => piece.text).join(" ")
  var tree = Tree {}
  if read_source(edit tree, text).is_empty() {
    expect tree.excused_names.is_empty() and not tree.files[0].has_broken_namespace
    expect not tree.declarations.any(found => found.has_gaps or found.has_broken_head)
  }
}
