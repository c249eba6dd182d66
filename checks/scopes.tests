import ../reading/parser

// Looks up the type of every field, and lists what each means and then the mistakes.
fn meanings(texts: [Str]) -> List<Text> {
  var tree = Tree {}, mistakes = List<Mistake>(), found = List<Text>()
  for text in texts { expect parser.read_source(edit tree, text).is_empty() }
  scopes = Scopes.new(tree, edit mistakes)
  for id, declaration in tree.declarations {
    for member in declaration.members {
      path = (member.type_name else panic("a field has a type")).path
      found.push(match scopes.look_up(id, path, edit mistakes) {
        some(:definition(target)) => "#{target}"
        some(:parameter(place)) => "parameter {place}"
        some(_) => "built in"
        none => "none"
      })
    }
  }

  found + mistakes.map(mistake => mistake.message)
}

test "the nearest declaration wins, wherever it's written" {
  expect meanings([
    `namespace a.b; record R { 1 x: X; 2 y: Y; 3 z: Z; 4 w: .X; 5 v: b.Y; record X {} }`,
    `namespace a.b; record X {} record Y {}`,
    `namespace a; record Y {} record Z {}`,
    `record X {} record Z {}`,
  ]) == ["#1", "#3", "#5", "#6", "#3"]
}

test "the rest of a path has to be inside its first part" {
  expect meanings([`record A { record B {} } record R { 1 x: A.B; 2 y: .A.B; record A {} }`])
    == ["none", "#1", "`A` has nothing named `B`"]
}

test "a parameter hides an outer type, and only its own declaration can use it" {
  expect meanings([`record T {} record R<S, T> { 1 a: T; 2 b: T.X; record N { 1 c: T; } }`]) == [
    "parameter 1",
    "none",
    "none",
    "`T` has nothing named `X`",
    "`T` is a type parameter, which only its own declaration can use",
  ]
}

test "a namespace may be named like a built-in type, but a type may not" {
  expect meanings([`namespace map.text; record R { 1 a: text; 2 b: map.text.R; 3 c: map.text; }`])
    == ["built in", "#0", "none", "`map.text` is a namespace"]

  expect meanings([`record R { 1 a: list; record list {} }`])
    == ["none", "`list` is the name of a built-in type"]
}

test "a name that's declared twice is reported there, and not where it's used" {
  other = each(`record A {}`, `namespace A;`)
  expect meanings([`record A {} record R { 1 a: A; 2 b: A.B; }`, other])
    == ["none", "none", "`A` is already declared in this scope"]
}
