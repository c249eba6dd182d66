// Checks written values against their types.

part scalars

import ../mistakes { Mistake, quote }
import ../model { DefinitionId, Position, Scalar, Type, Value }
import ../reading/literals
import ../reading/syntax { Declaration, Literal, Name }

pub type Checker {
  declarations: [Declaration],
  pub readonly member_types: [List<Type?>],
  // For each declaration, its members by name, and the fields that a value has to give. A name
  // that's repeated has no index.
  member_indexes: List<Map<Str, Size?>>,
  required: List<List<Size>>,
}

// Says what the parameters of the type being checked stand for. Each argument is written in terms
// of `outer`. Substituting them instead could double a recursive generic type's size at every
// level.
type Bindings { arguments: [Type], outer: read Bindings? }

pub fn Checker.new(declarations: [Declaration], member_types: [List<Type?>]) -> Checker {
  var checker = Checker { declarations, member_types, member_indexes: [], required: [] }
  for declaration in declarations {
    var indexes = Map<Str, Size?>(), required = List<Size>()
    for index, member in declaration.members {
      is_first = not indexes.has(member.name.text)
      indexes[member.name.text] = if is_first { index } else { none }
      if is_first and member.is_required() { required.push(index) }
    }

    checker.member_indexes.push(indexes)
    checker.required.push(required)
  }

  checker
}

// Returns the default of each member of each declaration, if it has one with no mistake.
pub fn Checker.defaults(self, edit mistakes: List<Mistake>) -> List<List<Value?>> {
  claim mistakes.size >= old mistakes.size

  List.filled_by(@declarations.size, id => {
    members = @declarations[id].members
    List.filled_by(
      members.size,
      at => @check(try members[at].default, try @member_types[id][at], edit mistakes),
    )
  })
}

// Returns none if the value has a mistake or depends on one.
pub fn Checker.check(self, literal: Literal, wanted: Type, edit mistakes: List<Mistake>) -> Value? {
  @value(literal, wanted, Bindings { arguments: [], outer: none }, edit mistakes)
}

fn Checker.value(
  self,
  literal: Literal,
  wanted: Type,
  bindings: Bindings,
  edit mistakes: List<Mistake>,
) -> Value? {
  claim mistakes.size >= old mistakes.size

  if literal.form is :malformed { return none }
  match wanted {
    :scalar(scalar) => scalar_value(literal, scalar, edit mistakes)
    :optional(_) if literal.form is :word("none") => :absent
    // allow(may-not-terminate): each call moves into the literal, into its type, or out to the
    // bindings that an outer literal made. The parser limits how deep literals and types go.
    :optional(inner) => @value(literal, inner, bindings, edit mistakes)
    :parameter(place) => {
      outer = bindings.outer else return mismatch(
        literal,
        "no value here, since the type parameter could be any type",
        edit mistakes,
      )

      @value(literal, bindings.arguments[place], outer, edit mistakes)
    }
    :list(item) => {
      :brackets(items) =
        literal.form else return mismatch(literal, "a list, such as `[]`", edit mistakes)
      values = items.filter_map(each => @value(each, item, bindings, edit mistakes))
      if values.size == items.size { :list(values) } else { none }
    }
    :map(key, item) => @map_value(literal, key, item, bindings, edit mistakes)
    :named(id, arguments) => {
      inner = Bindings { arguments, outer: bindings }
      if @declarations[id].kind is some(:record) {
        @record_value(literal, id, inner, edit mistakes)
      } else {
        @case_value(literal, id, inner, edit mistakes)
      }
    }
  }
}

fn Checker.map_value(
  self,
  literal: Literal,
  key_type: Type,
  item_type: Type,
  bindings: Bindings,
  edit mistakes: List<Mistake>,
) -> Value? {
  claim mistakes.size >= old mistakes.size

  :braces(entries) =
    literal.form else return mismatch(literal, "a map, such as `\{}`", edit mistakes)
  var pairs = List<(Value, Value)>(), seen = Map<Text, Position>()
  for (written_key, written_item) in entries {
    checked_key = @value(written_key, key_type, bindings, edit mistakes)
    item = @value(written_item, item_type, bindings, edit mistakes)
    key = checked_key else continue

    // A Value can hold a float, so it can't be a Map's key itself.
    first = seen.get_or_insert("{key}", written_key.position)
    if first != written_key.position {
      mistakes.push(repeated(written_key.position, "this key", first))
    } else if item is some(value) {
      pairs.push((key, value))
    }
  }

  if pairs.size == entries.size { :map(pairs) } else { none }
}

fn Checker.record_value(
  self,
  literal: Literal,
  id: DefinitionId,
  bindings: Bindings,
  edit mistakes: List<Mistake>,
) -> Value? {
  claim mistakes.size >= old mistakes.size

  record = @declarations[id]
  :braces(entries) = literal.form else return mismatch(
    literal,
    "the fields of {quote(record.name.text)}, in braces",
    edit mistakes,
  )

  var fields = List<(Size, Value)>(), seen = Map<Size, Position>(), unknown_count = 0
  for (key, written) in entries {
    index = @field_index(id, key, edit mistakes) else {
      unknown_count += 1
      continue
    }

    first = seen.get_or_insert(index, key.position)
    if first != key.position { mistakes.push(repeated(key.position, "this field", first)) }
    field_type = @member_types[id][index] else continue
    if @value(written, field_type, bindings, edit mistakes) is some(value)
        and first == key.position {
      fields.push((index, value))
    }
  }

  // A field that's unknown is probably a missing one, misspelled.
  missing_count = @required[id].size - seen.count((index, _) => record.members[index].is_required())
  if missing_count > unknown_count {
    index = @required[id].first_where(index => not seen.has(index)) else panic("one is missing")
    others = if missing_count == 1 {
      ""
    } else {
      " and {(missing_count - 1).with_noun("other field", "other fields")}"
    }

    name = record.members[index].name
    message = "this {quote(record.name.text)} lacks {quote(name.text)}{others}"
    mistakes.push(Mistake {
      kind: :bad_value,
      position: literal.position,
      message,
      related: [name.position],
    })
  }

  if missing_count > 0 or fields.size != entries.size { return none }
  fields.sort_by(((index, _)) => index)
  :record(id, fields)
}

fn Checker.field_index(
  self,
  id: DefinitionId,
  key: Literal,
  edit mistakes: List<Mistake>,
) -> Size? {
  if key.form is :word(text) {
    return @member_index(id, Name { text, position: key.position }, edit mistakes)
  }

  if key.form is not :malformed { _ = mismatch(key, "a field's name", edit mistakes) }
  none
}

fn Checker.case_value(
  self,
  literal: Literal,
  id: DefinitionId,
  bindings: Bindings,
  edit mistakes: List<Mistake>,
) -> Value? {
  claim mistakes.size >= old mistakes.size

  declaration = @declarations[id]
  :case(name, payload) = literal.form else return mismatch(
    literal,
    "a case of {quote(declaration.name.text)}, with a dot before its name",
    edit mistakes,
  )

  index = try @member_index(id, name, edit mistakes)
  case = declaration.members[index]
  if case.is_broken { return none }
  if (payload is none) != (case.type_name is none) {
    message = "{quote(name.text)} {if payload is none { "needs a value in parentheses" } else { "holds no value" }}"
    mistakes.push(Mistake {
      kind: :bad_value,
      position: name.position,
      message,
      related: [case.name.position],
    })

    return none
  }

  written = payload else return :case(id, index, none)
  :case(id, index, try @value(written, try @member_types[id][index], bindings, edit mistakes))
}

fn Checker.member_index(self, id: DefinitionId, name: Name, edit mistakes: List<Mistake>) -> Size? {
  if @member_indexes[id].get(name.text) is some(index) { return index }
  declaration = @declarations[id]
  if not declaration.skipped_words.has(name.text) {
    noun = if declaration.kind is some(:record) { "field" } else { "case" }
    message = "{quote(declaration.name.text)} has no {noun} named {quote(name.text)}"
    mistakes.push(Mistake { kind: :bad_value, position: name.position, message })
  }

  none
}

fn repeated(position: Position, what: Str, first: Position) -> Mistake {
  Mistake { kind: :bad_value, position, message: "{what} is given twice", related: [first] }
}
