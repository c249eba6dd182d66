// Draws mistakes of one kind, and checks that each leaves the mistakes around it as they were.

import random { Rng }
import ./helpers { mistakes_in, pick, places_in }

const scraps = `1 -2.5 x none record namespace "a)" , ; : = . ? < @ # é`

// Writes a run of tokens whose brackets and quotes are closed.
fn closed_run(edit rng: Rng, depth: Int) -> Text {
  var text = ""
  for _ in 0..rng.below(5) {
    if depth > 0 and rng.below(4) == 0 {
      pair = ["()", "[]", "\{}"][rng.below(3)]
      text.add("{pair[..1]}{closed_run(edit rng, depth - 1)}{pair[1..]} ")
    } else {
      text.add("{pick(edit rng, scraps.words().map(word => copy word))} ")
    }
  }

  text
}

// A run of tokens goes where the `…` is.
const broken_annotations: List<Text> = [
  "@tag(…)",
  "@tag(1, …)",
  "@tag(\n  path: 1,\n  method: [2, …]\n)",
  "@tag({"[".repeat(101)}{"]".repeat(101)})",
  "@tag(\n  30 seconds,\n  @other(…)\n)",
  "@tag[…]",
  "@tag\{…}",
  "@tag(1)(…)",
  "@tag(1))",
  "@tag(1),",
  "@tag(1);",
  "@tag = x",
  "@tag \"a\"",
  "@tag<u8>",
  "@tag#",
  "@a / b",
  "@my-tag",
  "@my-tag(…)",
  "@tag..a(…)",
  "@3d(…)",
  "@(…)",
  "@tag(1) @tag(1, 2) @é",
]

// Each has mistakes of its own, or a name that the second text uses.
const annotated_items: List<Text> = [
  "record A \{ 1 x: Nope; 1 y: u8; }",
  "variant A<T> \{\n  1 x: list;\n}",
  "enum A \{}",
  "annotation b: Nope;",
  "@nope record A \{}",
  "struct A \{ 1 x: Nope; }",
  "record A extends B \{ 1 x: Nope; }",
  "namespace n; record A \{}",
]

test "what follows a broken annotation has the mistakes that it has without it" (seed: u64) {
  var rng = random.new(seed)
  for shape in broken_annotations {
    annotation = shape.replace("…", closed_run(edit rng, 2))
    item = pick(edit rng, annotated_items)
    is_nested = not item.starts_with("namespace") and rng.below(2) == 0
    (before, after) = if is_nested { ("record Outer \{\n", "\n}") } else { ("\n", "") }
    rest = "{pick(edit rng, [' ', '\n'])}{item}{after}"
    other = `annotation tag: u8; record Other { 1 a: n.A; 2 b: Outer.A; 3 c: A; }`

    // Blanks keep the positions. Only mistakes in the annotation itself may be added, ahead of
    // those.
    blanks = annotation.chars.map(char => if char == '\n' { "\n" } else { " " }).join("")
    wanted = places_in(["{before}{blanks}{rest}", other])
    own = places_in(["{before}{annotation}\nrecord Last \{}{after}", "annotation tag: u8;"])
    expect places_in(["{before}{annotation}{rest}", other]) == own + wanted
    expect own.size <= shape.count("@")
  }
}

// What comes after a member's first word. It's in doubt if that's another word, a dot or a
// character that the notation doesn't use, on the same line.
table Ending  | text: Str      | is_broken: Bool | is_in_doubt: Bool {
  whole       | ": u8;"        | false           | false
  word        | " name;"       | true            | true
  word_type   | " name: u8;"   | true            | true
  keyword     | " enum: u8;"   | true            | true
  dot         | ".id: u8;"     | true            | true
  dollar      | "$: u8;"       | true            | true
  slash       | "/b: u8;"      | true            | true
  dash        | " - b: u8;"    | true            | true
  accent      | "\u{301}: u8;" | true            | true
  next_line   | "\nu8 x;"      | true            | false
  broken_type | ": list<;"     | true            | false
  equals      | " = 1;"        | true            | false
  question    | "?: u8;"       | true            | false
  brackets    | "[3]: u8;"     | true            | false
  parentheses | "(u8);"        | true            | false
  quoted      | " \"b\";"      | true            | false
  number      | " 2: u8;"      | true            | false
}

type Word = a | b | old

test "a word that may not be a member's name takes no part in repeats or reservations" (
  members: List<(Bool, Word, Ending)>,
) {
  var text = "{each("record", "variant")} A \{ 9 z: u8; reserved \"old\";\n", wanted = List<Text>()
  var numbers = Set<Int>(), names = Set<Word>()
  for (is_odd, word, ending) in members {
    line = text.count("\n") + 1
    number = if is_odd { 1 } else { 2 }
    text.add("{number} {word.name}{ending.text}\n")
    if numbers.has(number) { wanted.push("1:{line}:1 duplicate_number") }
    numbers.add(number)
    if ending.is_in_doubt { continue }
    if names.has(word) { wanted.push("1:{line}:3 duplicate_name") }
    if word is :old { wanted.push("1:{line}:3 reserved_name") }
    names.add(word)
  }

  found = places_in([text + "}"])
  expect found.filter(place => not place.ends_with("syntax")) == wanted
  expect found.size - wanted.size == members.count(((_, _, ending)) => ending.is_broken)
}

// What an author may try as a member's name, and after it. A keyword and a word before a `{` would
// be a declaration, and not a member.
const member_texts: List<Text> = [
  "date-added: u8;",
  "dateé;",
  "édate \{}",
  "date added;",
  "added date \{ x: u8 }",
  "date.added;",
  "added.date \{}",
  "date$: u8;",
  "$date \{}",
  "2nd date \{}",
  "record date;",
  "variant date: u8;",
  "annotation date: text;",
  "my.enum date = 1;",
  "date \{ x: u8 }",
  "date(u8);",
  "date: ;",
]

// The member goes where the `…` is.
const owners: List<Text> = [
  "record A \{ … }",
  "enum A \{ 0 a; … }",
  "variant A \{ @tag … }",
  "record A \{ @tag(1, 2) … }",
  "record A \{ enum B \{ … } }",
  "struct A \{ … }",
  "record A< \{ … }",
  "record A \{ oneof \{ … } }",
  "A \{ … }",
  "record 3D \{ … }",
]

test "however a member is written, its name hides no unknown name in another declaration" {
  owner = each(owners).replace("…", "1 {each(member_texts)}")
  user = `record User { 1 born: date; @date 2 b: u8; }`
  found = places_in(["annotation tag; {owner}\n{user}", "namespace other;\n{user}"])
  expect found.filter(place => not place.starts_with("1:1:"))
    == ["1:2:23 unknown_name", "1:2:30 unknown_name", "2:2:23 unknown_name", "2:2:30 unknown_name"]
}

type FieldName = a | b | c | d

// The first field of each name says whether a value has to give it.
test "a value lacks just the required names that it doesn't give, whichever repeat" (
  fields: List<(FieldName, Bool)>,
  picks: List<FieldName>,
) {
  var record = "record P \{", declared = Set<FieldName>(), missing = List<FieldName>()
  for number, (name, is_required) in fields {
    record.add("{number} {name.name}: u8{if is_required { "" } else { "?" }};")
    if is_required and not declared.has(name) and not picks.has(name) { missing.push(name) }
    declared.add(name)
  }

  given = FieldName.all.filter(name => declared.has(name) and picks.has(name))
  value = given.map(name => "{name.name}: 1").join(", ")
  found = mistakes_in("{record} } record B \{ 1 p: P =\n\{{value}}; }")
  others = match missing.size {
    0 | 1 => ""
    2 => " and 1 other field"
    else => " and {missing.size - 1} other fields"
  }

  expect found.filter(line => not line.contains("duplicate_name"))
    == missing.first_items(1).map(name => "2:1 bad_value: this `P` lacks `{name.name}`{others}")
}
