fn tree_of(text: Str) -> Tree {
  var tree = Tree {}
  expect read_source(edit tree, text).is_empty()
  tree
}

fn mistakes_in(text: Str) -> List<Text> {
  var tree = Tree {}
  read_source(edit tree, text)
    .map(found => "{found.position.line}:{found.position.column} {found.message}")
}

test "declarations are listed in the order they were written, with their parents" {
  tree = tree_of("""
    namespace shop.orders;
    record Page<T, U,> \{
      1 record: .a.B<T?, list<U>>?;
      enum State \{ 0 open; 0x10 closed };
      reserved 2, 5 to 7, 100 to max, "old";
    }
    variant Shape \{ 1 dot; 2 circle: f64; }
    """)

  expect tree.files[0].namespace.map(part => part.text) == ["shop", "orders"]
  [page, state, shape] = tree.declarations else panic("three declarations")
  expect page.parent is none and state.parent == 0 and shape.parent is none
  expect page.parameters.map(name => name.text) == ["T", "U"]
  expect page.reserved.map(range => (range.first, range.last))
    == [(2, 2), (5, 7), (100, Int.max_value())]
  expect page.reserved_names.map(name => name.text) == ["old"]
  expect state.members.map(member => (member.number, member.name.text))
    == [(0, "open"), (16, "closed")]
  expect shape.members.map(member => member.type_name is none) == [true, false]

  field_type = try page.members[0].type_name
  expect field_type.path.written() == ".a.B" and field_type.is_optional
  expect field_type.arguments.map(argument => argument.is_optional) == [true, false]
}

expect mistakes_in("record A \{ 1 a i32; }") == ["1:16 expected `:`, but found `i32`"]
expect mistakes_in("record A \{ 1 a: i32??; }") == ["1:21 expected `;`, but found `?`"]
expect mistakes_in("record A \{ 1 a: list<>; }") == ["1:22 expected a type, but found `>`"]

expect mistakes_in("record A \{ 1 a\u{1b}: i32; }")
  == ["1:15 expected `:`, but found the character U+001B"]

expect mistakes_in(`record A { reserved "a b"; }`) == ["1:21 no field or case could have this name"]

test "a member's number is a whole number that fits an Int" {
  number = each("-1", "1.5", "1x", "9223372036854775808", "9".repeat(60))
  expect mistakes_in("enum A \{ {number} a; }")
    == ["1:10 expected a whole number from 0 to 9223372036854775807"]
}

test "nesting is accepted to 100 levels, and refused beyond" {
  depth = each(100, 101, 5_000)
  text = each(
    "record A \{".repeat(depth) + "}".repeat(depth),
    "record A \{ 1 a: {"list<".repeat(depth - 1)}i32{">".repeat(depth - 1)}; }",
    "namespace a{".a".repeat(depth - 1)};",
  )

  var tree = Tree {}
  kinds = read_source(edit tree, text).map(mistake => mistake.kind)
  expect if depth == 100 { kinds.is_empty() } else { kinds == [:too_deep] }
}
