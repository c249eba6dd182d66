import schemanote { Value }
import ./helpers { fields_of, kinds_in, mistakes_in, schema_of }

const others = """
  record Point \{ 1 x: i32; 2 y: i32; 3 z: i32 = 0; 4 label: text?; }
  enum Mode \{ 5 none; 6 fast; }
  variant Result<T> \{ 1 ok: T; 2 failed; }
  record Pair<A, B> \{ 1 a: A; 2 b: Result<B>; }
  """

fn text_with(field: Str) -> Text { "{others}\nrecord R<T> \{ 1 f:\n{field}; }" }

fn default_of(field: Str) -> Value {
  fields_of(schema_of(text_with(field)), "R")[0].default else panic("the field has a default")
}

// Leaves out the line and the kind, which have to be the field's line and bad_value.
fn refusals(field: Str) -> List<Text> {
  mistakes_in(text_with(field)).map(line => line.trim_prefix("6:").replace(" bad_value:", ""))
}

expect default_of("bool = false") == :bool(false)
expect default_of(`text = "é\n"`) == :text("é\n")

expect default_of(`bytes = "é"`) == :bytes([0xc3, 0xa9])
  and default_of("bytes = [0, 0xff]") == :bytes([0, 255])

expect default_of("f64 = 0.1") == :float(0.1) and default_of("f64 = -3") == :float(-3.0)
expect default_of("f32 = 16777217") == :float(16777216.0)
expect default_of("list<u8?> = [1, none]") == :list([:integer(1), :absent])
expect default_of("Mode? = none") == :absent and default_of("Mode? = .none") == :case(1, 0, none)
expect default_of("T? = none") == :absent and default_of("list<T> = []") == :list([])
expect default_of(`Point = {y: 2, x: 1}`) == :record(0, [(0, :integer(1)), (1, :integer(2))])
expect default_of(`map<Mode, bool> = {.fast: true}`) == :map([(:case(1, 1, none), :bool(true))])

expect default_of(`Pair<text, Result<u8>> = {a: "x", b: .ok(.ok(7))}`)
  == :record(3, [(0, :text("x")), (1, :case(2, 0, :case(2, 0, :integer(7))))])

test "an integer type takes just the numbers that its bits can hold" {
  bits = each(8, 16, 32, 64)
  is_signed = each(true, false)
  var count: i128 = 1
  for _ in 0..bits { count *= 2 }
  low: i128 = if is_signed { -count / 2 } else { 0 }
  high = low + count - 1
  name = "{if is_signed { "i" } else { "u" }}{bits}"
  expect default_of("{name} = {low}") == :integer(low)
    and default_of("{name} = {high}") == :integer(high)

  wrong = each("{low - 1}", "{high + 1}", "1.0", "9".repeat(60))
  expect refusals("{name} =  {wrong}")
    == ["{name.size + 5} expected a whole number from {low} to {high}, but found `{wrong}`"]
}

test "a value is only accepted by the types that it suits" {
  suits: List<(Str, List<Str>)> = [
    ("true", ["bool"]),
    ("none", ["Mode?"]),
    ("1", ["u8", "f32", "f64"]),
    ("0x1", ["u8"]),
    ("1e39", ["f64"]),
    ("1e999", []),
    (`"a"`, ["text", "bytes"]),
    ("[1]", ["bytes", "list<u8>"]),
    ("[256]", []),
    ("\{}", ["map<u8, u8>"]),
    ("\{x: 1, y: 1}", ["Point"]),
    ("fast", []),
    (".fast", ["Mode", "Mode?"]),
    (".ok(1)", ["Result<u8>"]),
  ]

  types: List<Str> = [
    "bool", "u8", "f32", "f64", "text", "bytes", "list<u8>", "map<u8, u8>", "Point", "Mode",
    "Mode?", "Result<u8>", "Result<T>", "T",
  ]
  for (value, suited) in suits {
    expect types.filter(name => kinds_in(text_with("{name} = {value}")).is_empty()) == suited
  }
}

expect refusals(`list<u8> = [1, "a", 300]`) == [
  "16 expected a whole number from 0 to 255, but found a quoted text",
  "21 expected a whole number from 0 to 255, but found `300`",
]

expect refusals(`Point = {}`) == ["9 this `Point` lacks `x` and 1 other field"]
expect refusals(`Point = {x: 1, yy: 2}`) == ["16 `Point` has no field named `yy`"]

expect refusals(`Point = {xx: 1}`)
  == ["9 this `Point` lacks `x` and 1 other field", "10 `Point` has no field named `xx`"]

test "as many unknown fields as missing ones hide those, even if they repeat" {
  other = each("yy", "xx")
  expect refusals("Point = \{xx: 1, {other}: 2}")
    == ["10 `Point` has no field named `xx`", "17 `Point` has no field named `{other}`"]
}

expect refusals(`Point = {x: 1, "y": 2}`) == ["16 expected a field's name, but found a quoted text"]
expect refusals(`Point = {x: 1, y: 2, x: 3}`) == ["22 this field is given twice"]
expect refusals(`map<u8, u8> = {1: 1, 0x1: 2}`) == ["22 this key is given twice"]
expect refusals(`Mode = .slow`) == ["9 `Mode` has no case named `slow`"]
expect refusals(`Mode = .fast(1)`) == ["9 `fast` holds no value"]
expect refusals(`Result<u8> = .ok`) == ["15 `ok` needs a value in parentheses"]

expect refusals(`T = 1`)
  == ["5 expected no value here, since the type parameter could be any type, but found `1`"]

expect refusals(`map<text, u8> = {"": 1, " ": 2, "\n": 3, "\\n": 4, "\u{0}": 5}`).is_empty()

test "a value isn't blamed for a mistake in its type" {
  expect kinds_in(`record A { 1 a: Unknown = 1; 2 b: A? = {a: 2, b: none}; }`) == ["unknown_name"]
  expect kinds_in(`enum E { 0 a; b = 1; } record A { 1 e: E = .b; 2 f: E = .c; }`)
    == ["syntax", "bad_value"]
  expect kinds_in(`record P { 1 x: u8; 2 x: text; } record A { 1 p: P = {x: ""}; }`)
    == ["duplicate_name"]
  expect kinds_in(`record P { 1 x: u8 = ; } record A { 1 p: P = {}; }`) == ["syntax"]
  expect kinds_in(`record A { 1 a: bytes = [1x]; 2 b: A? = {1x: 1, b: none}; }`)
    == ["syntax", "syntax"]
}

test "a value that gives a repeated name lacks no field of that name" {
  record = `record P { 1 x: u8; 2 y: u8; 3 x: u8; }`
  repeat = "1:32 duplicate_name: `P` already has a member named `x`"
  expect mistakes_in("{record} record B \{ 1 p: P = \{x: 1}; }")
    == [repeat, "1:61 bad_value: this `P` lacks `y`"]
  expect mistakes_in("{record} record B \{ 1 p: P = \{x: 1, y: 2}; }") == [repeat]
}

test "a repeated name isn't taken for a misspelling of a missing field" {
  expect mistakes_in(`record P { 1 x: u8?; 2 y: u8; 3 x: u8?; } record B { 1 p: P = {x: 1}; }`) == [
    "1:33 duplicate_name: `P` already has a member named `x`",
    "1:63 bad_value: this `P` lacks `y`",
  ]
}

test "a value for a repeated case isn't checked" {
  expect mistakes_in(`variant V { 1 a: u8; 2 a; } record B { 1 v: V = .a("x"); 2 w: V = .b; }`) == [
    "1:24 duplicate_name: `V` already has a member named `a`",
    "1:68 bad_value: `V` has no case named `b`",
  ]
}

test "a repeated field is lacked once, and what's given for it isn't checked" {
  expect mistakes_in(
    `record P { 1 x: u8; 2 y: u8; 3 x: u8; } record B { 1 p: P = {y: 1}; 2 q: P = {x: 300, x: 2, y: 3}; }`
  )
    == [
      "1:32 duplicate_name: `P` already has a member named `x`",
      "1:61 bad_value: this `P` lacks `x`",
    ]
}

test "a deep value of a type that doubles at each level is checked quickly" {
  expect kinds_in("""
    record Two<A, B> \{ 1 a: A?; 2 b: B?; }
    variant Nest<T> \{ 1 leaf: T; 2 deeper: Nest<Two<T, T>>; }
    record R \{ 1 n: Nest<u8> = {".deeper(".repeat(90)}.leaf(\{a: \{}}){")".repeat(90)}; }
    """)
    .is_empty()
}

test "a default that holds itself is refused" {
  field = each(
    "A? = \{}",
    "list<A> = [\{}]",
    "map<u8, A> = \{1: \{}}",
    "Result<A> = .ok(\{})",
    "A? = \{f: \{}}",
  )
  expect mistakes_in("record A \{ 1 f: {field}; } {others}") == [
    "1:14 endless_default: the default of `f` never ends, since the fields that it leaves out lead back to it",
  ]
}

test "a default is only checked for never ending once its value is good" {
  (number, kind) = each((300, "bad_value"), (30, "endless_default"))
  expect kinds_in("record A \{ 1 next: A? = \{n: {number}}; 2 n: u8 = 0; }") == [kind]
}

expect kinds_in(`record A { 1 next: A? = {next: {next: none}}; }`).is_empty()

expect kinds_in(`record C { 1 a: A = {}; } record A { 1 b: B? = {}; } record B { 1 a: A? = {}; }`)
  == ["endless_default"]

// Each field of a record defaults to a value of that record, which leaves out the listed fields.
test "defaults are accepted just when filling them in ends" (left_out: List<List<u8>>) {
  count = left_out.size
  needs = left_out.map(picks => picks.first_items(2).map(pick => Int(pick) % count))
  var text = "record A \{"
  for at, needed in needs {
    given = List.filled_by(count, other => other).filter(other => not needed.has(other))
    text.add("{at} f{at}: A? = \{{given.map(other => "f{other}: none").join(", ")}};")
  }

  var ends = List.filled(count, false)
  for _ in 0..count { ends = needs.map(needed => needed.all(other => ends[other])) }
  kinds = kinds_in(text + "}")
  expect kinds.all(kind => kind == "endless_default") and kinds.is_empty() == not ends.has(false)
}

test "a value needs each field that it leaves out, and no other" {
  for count in 1..12 {
    for at in 0..count {
      for given in 0..count {
        fields = List.filled_by(
          count,
          other => "{other} f{other}: A?{if other == at { " = \{f{given}: none}" } else { "" }};",
        )
        expect kinds_in("record A \{ {fields.join(" ")} }").is_empty() == (given == at)
      }
    }
  }
}

test "a value is written as it would be in a schema" {
  (field_type, written) = each(
    ("list<bool?>", "[true, none]"),
    ("text", `"é\"\\\n\u{1b}"`),
    ("map<Mode, Point>", "\{.fast: \{x: 1, y: -2}}"),
    ("Pair<bytes, Result<f64>>", "\{a: [0, 255], b: .ok(.ok(0.5))}"),
  )

  expect schema_of(text_with("u8")).value_text(default_of("{field_type} = {written}")) == written
}

expect schema_of("").value_text(default_of("f64 = -0.0")) == "-0"

test "any text, integer or finite float reads back as it was written" (
  text: Text,
  whole: u64,
  bits: u64,
) {
  schema = schema_of("")
  expect default_of("text = {schema.value_text(:text(text))}") == :text(text)
  expect default_of("u64 = {schema.value_text(:integer(whole))}") == :integer(whole)
  float = F64.from_bits(bits)
  if float.is_finite() {
    expect default_of("f64 = {schema.value_text(:float(float))}") is :float(back)
      and back.bits() == bits
  }
}

// Lists the first two and the last float of every exponent, with either sign.
fn edge_floats(exponent_bits: Int, fraction_bits: Int, from_bits: fn(u64) -> F64) -> List<F64> {
  var floats = List<F64>()
  for exponent in 0..(1 << exponent_bits) - 1 {
    for fraction in [0, 1, (1 << fraction_bits) - 1] {
      float = from_bits(u64((exponent << fraction_bits) + fraction))
      floats.append([float, -float])
    }
  }

  floats
}

test "each kind of float, at each edge, reads back with the same bits" {
  (name, floats) = each(
    ("f32", edge_floats(8, 23, bits => F64(F32.from_bits(u32(bits))))),
    ("f64", edge_floats(11, 52, bits => F64.from_bits(bits))),
  )

  written = schema_of("").value_text(:list(floats.map(float => :float(float))))
  :list(read_back) = default_of("list<{name}> = {written}") else panic("it's a list")
  for at, float in floats {
    expect read_back[at] is :float(back) and back.bits() == float.bits()
  }
}
