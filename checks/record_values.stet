// Checks a record's value, which gives its fields by name.

part of values

// What the keys of a record's value have named so far.
type Keys {
  // For each field that's given, where that was first done.
  given: Map<Size, Position> = Map(),
  unknown_count: Int = 0,
}

// The field that a key names, and whether an earlier key of the same value did too.
type KeyField { index: Size, is_given_twice: Bool }

fn Checker.record_value(
  self,
  literal: Literal,
  id: DefinitionId,
  bindings: Bindings,
  edit mistakes: List<Mistake>,
) -> Value? {
  proved require literal.form is not :malformed and @admits_members(id, bindings)
  proved require @declarations[id].kind is some(:record)
  decreases (weight(literal), 0, 0)
  claim mistakes.size >= old mistakes.size
  claim if result is some(value) { is_indexed(value, member_counts(@declarations)) }
  claim if @can_judge() and literal.is_whole() and mistakes.is_empty() {
    result is some(value) and suits(value, :named(id, bindings.meant()), @outlines())
  }

  :braces(entries) = literal.form else return mismatch(
    literal,
    "the fields of {quote(@declarations[id].name.text)}, in braces",
    edit mistakes,
  )

  var fields = List<(Size, Value)>(), keys = Keys {}
  for done, (key, written) in entries {
    invariant keys.unknown_count <= done and @are_kept_so_far(id, keys, fields)
    invariant if @can_judge() and literal.is_whole() and mistakes.is_empty() {
      fields.size == done and @are_good_so_far(id, bindings, keys, fields)
    }

    field = @field_of_key(id, key, edit keys, edit mistakes) else continue
    field_type = @member_types[id][field.index] else continue
    value = @value(written, field_type, bindings, edit mistakes) else continue
    if not field.is_given_twice { fields.push((field.index, value)) }
  }

  if @lacks_fields(literal, id, keys, edit mistakes) or fields.size != entries.size { return none }
  fields.sort_by(((index, _)) => index)
  :record(id, fields)
}

// Adds a key to `keys`, and returns the field that its value has to suit. Returns none if the
// record has no field of that name, or more than one.
fn Checker.field_of_key(
  self,
  id: DefinitionId,
  key: Literal,
  edit keys: Keys,
  edit mistakes: List<Mistake>,
) -> KeyField? {
  proved require id < @declarations.size

  Named { index, is_declared_twice } = @field_named(id, key, edit mistakes) else {
    keys.unknown_count += 1
    return none
  }

  given_count = keys.given.size
  first = copy keys.given.get_or_insert(index, key.position)
  is_given_twice = keys.given.size == given_count
  if is_declared_twice { return none }
  if is_given_twice { mistakes.push(repeated(key.position, "this field", first)) }
  KeyField { index, is_given_twice }
}

fn Checker.field_named(
  self,
  id: DefinitionId,
  key: Literal,
  edit mistakes: List<Mistake>,
) -> Named? {
  proved require id < @declarations.size

  if key.form is :word(text) {
    return @member_named(id, Name { text, position: key.position }, edit mistakes)
  }

  if key.form is not :malformed { _ = mismatch(key, "a field's name", edit mistakes) }
  none
}

// Says whether the value leaves out a required field. That's reported unless the value has at least
// as many unknown keys, since each of those is probably a missing field, misspelled.
fn Checker.lacks_fields(
  self,
  literal: Literal,
  id: DefinitionId,
  keys: Keys,
  edit mistakes: List<Mistake>,
) -> Bool {
  proved require id < @declarations.size and @are_fields(id, keys)

  record = @declarations[id]
  required = @required[id]
  missing = required.first_where(index => not keys.given.has(index)) else return false

  // This counts the given fields, since a small value may be of a very wide record.
  missing_count =
    required.size - keys.given.count((index, _) => record.members[index].is_required())
  if keys.unknown_count == 0 or missing_count > keys.unknown_count {
    mistakes.push(lacking(literal, record, record.members[missing].name, missing_count - 1))
  }

  true
}

fn lacking(literal: Literal, record: Declaration, field: Name, other_count: Int) -> Mistake {
  others = if other_count == 0 {
    ""
  } else {
    " and {other_count.with_noun("other field", "other fields")}"
  }

  message = "this {quote(record.name.text)} lacks {quote(field.text)}{others}"
  Mistake { kind: :bad_value, position: literal.position, message, related: [field.position] }
}
