import ../reading/tokens
import ./helpers { kinds_in, mistakes_in, schema_of }

const shop: [u8] = embed "../demo/shop.schema"

// Returns the sample with one token replaced. The sample is ASCII, so columns count bytes.
fn replaced(text: Str, token: tokens.Token, by: Str) -> Text {
  start =
    text.lines()[..token.position.line - 1].sum(line => line.size + 1) + token.position.column - 1
  "{text[..start]}{by}{text[start + token.text.size..]}"
}

test "no slip with one punctuation mark or keyword gives more than one mistake" {
  text = try shop.utf8()
  for token in tokens.split(0, text).items {
    if token.kind is not :symbol
        and token.text is not "record" | "enum" | "variant" | "reserved" | "to" {
      continue
    }

    for by in [" ", "{token.text} {token.text}"] {
      found = mistakes_in(replaced(text, token, by))
      expect found.size <= 1
    }
  }
}

test "a text that's cut off anywhere has at most one syntax mistake for each open brace" {
  text = try shop.utf8()
  for size in 0..=text.size {
    cut = text[..size]
    expect kinds_in(cut).count(kind => kind == "syntax") <= max(1, cut.count("\{") - cut.count("}"))
  }
}

test "a name with a hyphen or an accent isn't taken for the name before it" {
  text = each(
    `enum E { 0 in-progress; 1 in-review; }`,
    `record A { 1 größe: u8; 2 grün: u8; }`,
    `record order-line {} record order-state {}`,
  )

  expect kinds_in(text) == ["syntax", "syntax"]
}

expect kinds_in(`record text-block {} record A { 1 a: text = 5; }`) == ["syntax", "bad_value"]

test "a name's uses aren't blamed for a stray character after its declaration" {
  stray = each("-", "é")
  text = each(
    "record A{stray} \{} record B \{ 1 a: A; }",
    "record A<T{stray}> \{ 1 t: T; }",
    "annotation a{stray}; @a record A \{}",
    "enum E \{ 0 a{stray}; } record A \{ 1 e: E = .a; }",
    "record P \{ 1 x{stray}: u8; } record A \{ 1 p: P = \{x: 1}; }",
  )

  expect kinds_in(text) == ["syntax"]
}

// Each stem is also a name that means something in the text.
table Stem | text: Str {
  field    | "a"
  reserved | "old"
  nested   | "N"
  built_in | "u8"
  keyword  | "record"
}

table Stray | text: Str {
  hyphen    | "-"
  accent    | "é"
  ideograph | "名"
}

table Role   | before: Str    | after: Str {
  field      | "1 "           | ": u8;"
  case       | "enum E \{ 1 " | "; 2 a; }"
  record     | "record "      | " \{}"
  parameter  | "record G<N, " | "> \{}"
  annotation | "annotation "  | ": u8;"
  field_type | "1 b: "        | ";"
  default    | "1 b: u8 = "   | ";"
}

test "a stray character in any name is a mistake on its line, and changes no other" (
  stem: Stem,
  first: (Stray, u8),
  others: List<(Stray, u8)>,
  role: Role,
) {
  name = stem.text + ([first] + others).map(((stray, tail)) => "{stray.text}{tail}").join("")
  top = `record A { reserved "old"; 2 a: u8 = 256; 3 n: N<u8>; record N {}`
  found = mistakes_in("{top}\n{role.before}{name}{role.after}\n}")
  expect found.size == 3 and found[..2] == mistakes_in("{top}}")
  expect found[2].starts_with("2:") and found[2].contains(" syntax: ")
}

// Each is a line of one record, and doesn't depend on any other.
const planted: List<(Text, Text)> = [
  ("1 a u8;", "syntax"),
  ("2 b: Missing;", "unknown_name"),
  ("3 c: list;", "type_arguments"),
  ("4 d: u8 = 256;", "bad_value"),
  ("5 e: u8; 5 f: u8;", "duplicate_number"),
  ("6 g: u8; reserved 6;", "reserved_number"),
  ("record H \{ 1 h: H; }", "no_finite_value"),
  ("7 i: map<f32, u8>;", "map_key"),
  ("record J \{ 1 j: J? = \{}; }", "endless_default"),
  ("@H 8 k: u8;", "misused_name"),
  ("9 l: list<u8> = [1, ;", "syntax"),
  ("enum M \{ 0 m; 1 m; }", "duplicate_name"),
  ("10 n: text = \"open;", "syntax"),
  ("reserved 30 to 20;", "backward_range"),
  ("o: u8;", "syntax"),
]

test "independent mistakes are all reported, in any order and company" (picks: List<u8>) {
  var chosen: List<Int> = [6]
  for pick in picks { chosen.push_unique(Int(pick) % planted.size) }
  lines = chosen.map(at => "  {planted[at].0}\n")
  found = mistakes_in("record A \{\n{lines.join("")}}")
  expect found.size == chosen.size
  for line, at in chosen {
    expect found[line].starts_with("{line + 2}:") and found[line].contains(" {planted[at].1}: ")
  }
}

// A check that drops something without reporting it would panic when the model is built.
test "whichever tokens are swapped for others, each mistake is at a place in the text" (
  swaps: List<(u16, u16)>,
) {
  var text: Text = try shop.utf8()
  for (place, pick) in swaps.first_items(6) {
    items = tokens.split(0, text).items
    text =
      replaced(text, items[Int(place) % (items.size - 1)], "{items[Int(pick) % items.size].text} ")
  }

  lines = text.split('\n').list()
  _ = schema_of(text) catch refused {
    expect not refused.mistakes.is_empty()
    for found in refused.mistakes {
      expect 1 <= found.position.column <= lines[found.position.line - 1].size + 1
    }

    return
  }
}

expect kinds_in("@nope namespace a;\nnamespace b;") == ["unknown_name", "syntax"]

// Each is an item of a text, and has one mistake of its own. A namespace has to come first.
const outer_items: List<Text> = [
  "@nope namespace a;",
  "@nope record A \{}",
  "record B \{ 1 b: B; }",
  "annotation c: list;",
  "@c(1) annotation d: Missing;",
  "enum E \{ 0 a; 0 b; }",
]

const outer_slips: List<Text> = [
  "namespace b;",
  "namespace b..c;",
  "@c(1) namespace b;",
  "import \"other\";",
  "struct S \{}",
  "record \{}",
  "record T<U \{}",
  "annotation e: ;",
  "}",
  "# a comment",
  "1 f: u8;",
  "@;",
]

test "a broken item between the others hides none of their mistakes, and adds only its own" {
  at = each(1..=outer_items.size)
  with_line = (outer_items[..at] + [each(outer_slips)] + outer_items[at..]).join("\n")
  without = (outer_items[..at] + [""] + outer_items[at..]).join("\n")
  found = mistakes_in(with_line)
  expect found.size == outer_items.size + 1 and found[at].starts_with("{at + 1}:")
  expect found[..at] + found[at + 1..] == mistakes_in(without)
}
