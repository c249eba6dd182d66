// Checks the values of the built-in types that have no arguments.

part of values

fn scalar_value(literal: Literal, scalar: Scalar, edit mistakes: List<Mistake>) -> Value? {
  proved require literal.form is not :malformed
  claim mistakes.size >= old mistakes.size
  claim if result is some(value) {
    value_rules.suits_scalar(value, scalar)
  } else {
    not literal.is_whole() or not mistakes.is_empty()
  }

  match scalar {
    :bool => match literal.form {
      :word("true") => :bool(true)
      :word("false") => :bool(false)
      else => mismatch(literal, "`true` or `false`", edit mistakes)
    }
    :text => match literal.form {
      :quoted(text) => :text(text)
      else => mismatch(literal, "a quoted text", edit mistakes)
    }
    :bytes => bytes_value(literal, edit mistakes)
    :f32 | :f64 => float_value(literal, scalar, edit mistakes)
    :i8 => :integer(try integer_in(literal, -0x80, 0x7f, edit mistakes))
    :i16 => :integer(try integer_in(literal, -0x8000, 0x7fff, edit mistakes))
    :i32 => :integer(try integer_in(literal, -0x8000_0000, 0x7fff_ffff, edit mistakes))
    :i64 => :integer(try integer_in(literal, Int.min_value(), Int.max_value(), edit mistakes))
    :u8 => :integer(try integer_in(literal, 0, 0xff, edit mistakes))
    :u16 => :integer(try integer_in(literal, 0, 0xffff, edit mistakes))
    :u32 => :integer(try integer_in(literal, 0, 0xffff_ffff, edit mistakes))
    :u64 => :integer(try integer_in(literal, 0, u64.max_value(), edit mistakes))
  }
}

fn integer_in(literal: Literal, low: i128, high: i128, edit mistakes: List<Mistake>) -> i128? {
  claim mistakes.size >= old mistakes.size
  claim if result is some(number) {
    low <= number <= high
  } else {
    not literal.is_whole() or not mistakes.is_empty()
  }

  if literal.form is :number(text)
      and literals.integer(text) is some(number)
      and low <= number <= high {
    return number
  }

  if literal.form is not :malformed {
    _ = mismatch(literal, "a whole number from {low} to {high}", edit mistakes)
  }

  none
}

fn float_value(literal: Literal, scalar: Scalar, edit mistakes: List<Mistake>) -> Value? {
  proved require literal.form is not :malformed

  if literal.form is :number(text) {
    number = if scalar is :f32 { text.to_f32().map(narrow => F64(narrow)) } else { text.to_float() }
    if number is some(nearest) { return :float(nearest) }
  }

  mismatch(literal, "a decimal number that fits an {scalar.name}", edit mistakes)
}

fn bytes_value(literal: Literal, edit mistakes: List<Mistake>) -> Value? {
  proved require literal.form is not :malformed

  match literal.form {
    :quoted(text) => :bytes(copy text.bytes)
    :brackets(items) => {
      bytes =
        items.filter_map(item => integer_in(item, 0, 0xff, edit mistakes).map(byte => u8(byte)))
      if bytes.size == items.size { :bytes(bytes) } else { none }
    }
    else => mismatch(literal, "a quoted text, or a list of bytes", edit mistakes)
  }
}

// Reports the literal, and returns none.
fn mismatch(literal: Literal, wanted: Str, edit mistakes: List<Mistake>) -> Value? {
  proved require literal.form is not :malformed
  claim never panics

  found = match literal.form {
    :word(text) | :number(text) => quote(text)
    :case(name, _) => quote(".{name.text}")
    :quoted(_) => "a quoted text"
    :brackets(_) => "a list"
    :braces(_) => "braces"
    :malformed => panic("a malformed literal isn't judged")
  }

  mistakes.push(Mistake {
    kind: :bad_value,
    position: literal.position,
    message: "expected {wanted}, but found {found}",
  })

  none
}
