// Draws values for drawn types, and says what each means by a plain model of README.md's rules.
// Unlike the package, the model puts a generic type's arguments in place of its parameters.

import random { Rng }
import schemanote { Scalar, Type, Value }
import ./helpers { fields_of, kinds_in, pick, schema_of }
import ./worlds { Plan }

pub type Written =
  | word(Text)
  | whole(i128)
  | hex(u8)
  | decimal(Text)
  | quoted(Text)
  | case(Int, Written?)
  | brackets(List<Written>)
  | braces(List<(Written, Written)>)

pub fn written_text(written: Written) -> Text {
  match written {
    :word(text) | :decimal(text) => text
    :whole(number) => "{number}"
    :hex(byte) => "0x{Int(byte).hex(2)}"
    :quoted(text) => "\"{text}\""
    :case(at, payload) => ".m{at}{payload.map(held => "({written_text(held)})") else ""}"
    :brackets(items) => "[{items.map(item => written_text(item)).join(", ")}]"
    :braces(entries) =>
      "\{{entries.map(((key, item)) => "{written_text(key)}: {written_text(item)}").join(", ")}}"
  }
}

fn substituted(held: Type, arguments: [Type]) -> Type {
  match held {
    :scalar(_) => held
    :list(item, length) => :list(substituted(item, arguments), length)
    :map(key, item) => :map(substituted(key, arguments), substituted(item, arguments))
    :optional(inner) => :optional(substituted(inner, arguments))
    :parameter(place) => arguments[place]
    :named(id, own) => :named(id, own.map(each => substituted(each, arguments)))
  }
}

// Works out an integer type's least and greatest numbers from its name.
pub fn bounds(scalar: Scalar) -> (i128, i128)? {
  bits = try scalar.name.trim_start_chars(ascii_set("iu")).to_int()
  var count: i128 = 1
  for _ in 0..bits { count *= 2 }
  if scalar.name.starts_with("i") { (-count / 2, count / 2 - 1) } else { (0, count - 1) }
}

fn whole_of(written: Written, scalar: Scalar) -> i128? {
  number: i128 = match written {
    :whole(whole) => whole
    :hex(byte) => byte
    else => return none
  }

  (low, high) = try bounds(scalar)
  if low <= number <= high { number } else { none }
}

fn scalar_meaning(written: Written, scalar: Scalar) -> Value? {
  match (scalar, written) {
    (:bool, :word("true" | "false")) => :bool(written == :word("true"))
    (:text, :quoted(text)) => :text(text)
    (:bytes, :quoted(text)) => :bytes(copy text.bytes)
    (:bytes, :brackets(items)) => {
      var bytes = List<u8>()
      for item in items { bytes.push(u8(try whole_of(item, :u8))) }
      :bytes(bytes)
    }
    (:f32, :whole(_) | :decimal(_)) => :float(F64(try written_text(written).to_f32()))
    (:f64, :whole(_) | :decimal(_)) => :float(try written_text(written).to_float())
    else => :integer(try whole_of(written, scalar))
  }
}

// Returns none if the value doesn't suit the type.
pub fn meaning(written: Written, wanted: Type, plans: [Plan]) -> Value? {
  match (wanted, written) {
    (:scalar(scalar), _) => scalar_meaning(written, scalar)
    (:optional(_), :word("none")) => :absent
    (:optional(inner), _) => meaning(written, inner, plans)
    (:list(item, length), :brackets(items)) => {
      if length is some(count) and count != items.size { return none }
      var values = List<Value>()
      for each in items { values.push(try meaning(each, item, plans)) }
      :list(values)
    }
    (:map(key_type, item_type), :braces(entries)) => {
      var pairs = List<(Value, Value)>()
      for (written_key, item) in entries {
        key = try meaning(written_key, key_type, plans)
        if pairs.any(pair => pair.0 == key) { return none }
        pairs.push((key, try meaning(item, item_type, plans)))
      }

      :map(pairs)
    }
    (:named(id, arguments), :braces(entries)) if plans[id].kind is :record => {
      var fields = List<(Size, Value)>()
      for at, member in plans[id].members {
        if entries.first_where(entry => entry.0 == :word("m{at}")) is some(given) {
          fields.push((at, try meaning(given.1, substituted(try member, arguments), plans)))
        } else if member is not some(:optional(_) | :list(_, none)) {
          return none
        }
      }

      if fields.size == entries.size { :record(id, fields) } else { none }
    }
    (:named(id, arguments), :case(at, payload)) if plans[id].kind is not :record => match (
      try plans[id].members.get(at),
      payload,
    ) {
      (none, none) => :case(id, at, none)
      (some(member), some(held)) =>
        :case(id, at, try meaning(held, substituted(member, arguments), plans))
      else => none
    }
    else => none
  }
}

// `slip_odds` is one in how many choices are made without regard to the type.
pub fn draw_value(
  edit rng: Rng,
  wanted: Type,
  plans: [Plan],
  slip_odds: Int,
  depth: Int,
) -> Written {
  if depth < -4 { return :word("none") }
  if rng.below(slip_odds) == 0 {
    other = worlds.draw_type(edit rng, plans, 0, 5, 1)
    return draw_value(edit rng, other, plans, slip_odds, depth - 1)
  }

  slips = rng.below(slip_odds) == 0
  count = if depth > 0 { rng.below(4) } else { 0 }
  var parts = List<(Written, Written)>()
  match wanted {
    :scalar(scalar) => draw_scalar(edit rng, scalar, slips)
    :parameter(_) => pick(edit rng, [Written.word("none"), :whole(0)])
    :optional(_) if count == 0 => :word("none")
    :optional(inner) => draw_value(edit rng, inner, plans, slip_odds, depth)
    :list(item, length) => {
      size = if length is some(wanted_size) and not slips { wanted_size } else { count }
      :brackets(List.filled_by(size, _ => draw_value(edit rng, item, plans, slip_odds, depth - 1)))
    }
    :map(key_type, item) => {
      for _ in 0..count {
        key = draw_value(edit rng, key_type, plans, slip_odds, 1)
        if slips or not parts.any(part => part.0 == key) {
          parts.push((key, draw_value(edit rng, item, plans, slip_odds, depth - 1)))
        }
      }

      :braces(parts)
    }
    :named(id, arguments) if plans[id].kind is :record => {
      for at, member in plans[id].members {
        field_type = substituted(member else panic("a field has a type"), arguments)
        if (slips or field_type is :optional(_) | :list(_, none)) and rng.below(3) == 0 { continue }
        name = "m{if slips { rng.below(4) } else { at }}"
        value = draw_value(edit rng, field_type, plans, slip_odds, depth - 1)
        parts.insert(rng.below(parts.size + 1), (:word(name), value))
      }

      :braces(parts)
    }
    :named(id, arguments) => {
      at = rng.below(plans[id].members.size)
      payload = plans[id].members[at].map(
        held => draw_value(edit rng, substituted(held, arguments), plans, slip_odds, depth - 1)
      )
      :case(if slips { rng.below(4) } else { at }, payload)
    }
  }
}

// A number is at an end of its type's range, or just past one if it `slips`.
fn draw_scalar(edit rng: Rng, scalar: Scalar, slips: Bool) -> Written {
  if bounds(scalar) is some((low, high)) {
    if slips {
      return pick(edit rng, [Written.whole(low - 1), :whole(high + 1), :decimal("1.0")])
    }

    return pick(edit rng, [Written.whole(low), :whole(high), :whole(127), :hex(127)])
  }

  match scalar {
    :bool => :word(if slips { "True" } else { pick(edit rng, ["true", "false"]) })
    :f32 | :f64 if slips => pick(edit rng, [Written.decimal("1e39"), :decimal("-1e999"), :hex(1)])
    :f32 | :f64 => pick(edit rng, [Written.decimal("0.1"), :decimal("-2.5e+3"), :whole(16_777_217)])
    :bytes if slips or rng.below(2) == 0 =>
      :brackets(List.filled_by(rng.below(3), _ => draw_scalar(edit rng, :u8, slips)))
    else => :quoted(pick(edit rng, ["", "\u{7f}", "é😀", "// ;"]))
  }
}

// Returns whether the value was accepted.
fn check_drawn_value(edit rng: Rng) -> Bool {
  plans = worlds.draw_finite_world(edit rng)
  is_default = rng.below(2) == 0
  wanted =
    worlds.draw_type(edit rng, plans, if is_default and rng.below(4) == 0 { 1 } else { 0 }, 14, 3)
  written = draw_value(edit rng, wanted, plans, pick(edit rng, [4, 12, 1_000]), 4)
  type_text = worlds.type_text(wanted, worlds.plain_names(plans))
  text = worlds.world_text(plans)
    + if is_default {
      "record User<P0> \{ 1 f: {type_text} = {written_text(written)}; }"
    } else {
      "annotation a: {type_text}; record User \{ @a({written_text(written)}) 1 f: u8; }"
    }

  expected = meaning(written, wanted, plans) else {
    expect Set.of(kinds_in(text)).keys() == ["bad_value"]
    return false
  }

  schema = schema_of(text)
  field = fields_of(schema, "User")[0]
  expect expected == if is_default { field.default } else { field.annotations[0].value }
  if is_default {
    // What the schema writes for the type and the value reads back as the same.
    expect schema.type_text(plans.size, field.field_type) == type_text
    again = "record Again<P0> \{ 1 f: {type_text} = {schema.value_text(expected)}; }"
    expect fields_of(schema_of(text + again), "Again")[0].default == expected
  }

  true
}

test "a default or an annotation's value is accepted just if it suits, and means what it says" (
  seed: u64,
) {
  var rng = random.new(seed)
  for _ in 0..40 { _ = check_drawn_value(edit rng) }
}

test "many drawn values are accepted, and many refused" {
  var rng = random.new(1)
  expect 200 <= List.filled_by(1_000, _ => check_drawn_value(edit rng)).count(was => was) <= 800
}

test "a list's items and a map's values are checked against the generic type's argument" {
  (field_type, good, bad) =
    each(("list<T>", "[1]", "[256]"), ("map<u8, T>", "\{1: 1}", "\{1: 256}"))
  text = "record P<T> \{ 1 f: {field_type}; } record A \{ 1 p: P<u8> = \{f: VALUE}; }"
  expect kinds_in(text.replace("VALUE", good)).is_empty()
  expect kinds_in(text.replace("VALUE", bad)) == ["bad_value"]
}

expect kinds_in(`record A { 1 b: bytes = [-1, 0, 255, 256]; }`) == ["bad_value", "bad_value"]
