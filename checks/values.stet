// Checks written values against their types.

part record_values, scalars, values_proofs

must only panic explicitly

import ../mistakes { Mistake, quote }
import ../model { DefinitionId, Length, Position, Scalar, Type, Value }
import ../reading/literals
import ../reading/syntax { Declaration, Literal, Member, Name }
import ../rules { Head, is_linked }
import ../value_rules { Outline, substituted, suits }
import ./members { has_distinct_names }
import ./types { fit, heads }

pub type Checker {
  pub readonly declarations: [Declaration],
  pub readonly member_types: [List<Type?>],
  // For each declaration, its members by name, and the fields that a value has to give.
  member_indexes: List<Map<Str, Named>>,
  required: List<List<Size>>,
}
  claim fit(@declarations, @member_types)
  claim @member_indexes.size == @declarations.size
    and @required.size == @declarations.size
    and every id, declaration in @declarations {
      indexes_members(@member_indexes[id], @required[id], declaration.members)
    }

// The first member that has some name. If others have it too, a value may mean any of them.
type Named { index: Size, is_declared_twice: Bool = false }

// Says what the parameters of the type being checked stand for. Each argument is written in terms
// of `outer`. Substituting them instead could double a recursive generic type's size at every
// level. `count` is how many parameters there are, even if they have no arguments.
type Bindings { arguments: [Type], outer: read Bindings?, count: ProofOnly<Size> }

pub fn Checker.new(declarations: [Declaration], member_types: [List<Type?>]) -> Checker {
  proved require fit(declarations, member_types)
  claim identical(result.declarations, declarations) and result.member_types == member_types

  var member_indexes = List<Map<Str, Named>>(), required = List<List<Size>>()
  for declaration in declarations {
    (indexes, needed) = index_members(declaration.members)
    member_indexes.push(indexes)
    required.push(needed)
  }

  Checker { declarations, member_types, member_indexes, required }
}

fn index_members(members: [Member]) -> (Map<Str, Named>, List<Size>) {
  claim indexes_members(result.0, result.1, members)

  var indexes = Map<Str, Named>(), required = List<Size>()
  for index, member in members {
    invariant every name, _ in indexes {
      any at in 0..index {
        members[at].name.text == name and not members[at].has_doubtful_name
      }
    }

    if member.has_doubtful_name { continue }
    if edit indexes.get(member.name.text) is some(first) {
      first.is_declared_twice = true
    } else {
      indexes[member.name.text] = Named { index }
      if member.is_required() { required.push(index) }
    }
  }

  // A value may use a doubtful name too, but another member has first call on it.
  for index, member in members {
    if member.has_doubtful_name and not indexes.has(member.name.text) {
      indexes[member.name.text] = Named { index }
    }
  }

  (indexes, required)
}

// There's an entry for each member, which a search for cycles can follow.
pub spec fn are_indexed(
  defaults: [Value?],
  members: [Member],
  declarations: [Declaration],
) -> Bool {
  defaults.size == members.size and every default in defaults {
    if default is some(value) { is_indexed(value, member_counts(declarations)) }
  }
}

// Each member that's written with a default has one, and it's of the member's type.
pub spec fn are_kept(
  defaults: [Value?],
  members: [Member],
  types: [Type?],
  known: [Outline],
) -> Bool {
  defaults.size == members.size and types.size == members.size and every at, member in members {
    if defaults[at] is some(value) {
      member.default is not none and types[at] is some(wanted) and suits(value, wanted, known)
    } else {
      member.default is none
    }
  }
}

// Returns the default of each member of each declaration, if it has one with no mistake.
pub fn Checker.defaults(self, edit mistakes: List<Mistake>) -> List<List<Value?>> {
  claim mistakes.size >= old mistakes.size and result.size == @declarations.size
  claim every id, declaration in @declarations {
    are_indexed(result[id], declaration.members, @declarations)
  }

  claim if @can_judge() and mistakes.is_empty() {
    every id, declaration in @declarations {
      are_kept(result[id], declaration.members, @member_types[id], @outlines())
    }
  }

  List.filled_by(@declarations.size, id => @defaults_of(id, edit mistakes))
}

fn Checker.defaults_of(self, id: DefinitionId, edit mistakes: List<Mistake>) -> List<Value?> {
  proved require id < @declarations.size
  claim mistakes.size >= old mistakes.size
  claim are_indexed(result, @declarations[id].members, @declarations)
  claim if @can_judge() and mistakes.is_empty() {
    are_kept(result, @declarations[id].members, @member_types[id], @outlines())
  }

  members = @declarations[id].members
  List.filled_by(members.size, at => @check(try members[at].default, id, at, edit mistakes))
}

// Checks a value against the type of a declaration's member. Returns none if the value has a
// mistake or depends on one.
pub fn Checker.check(
  self,
  literal: Literal,
  id: DefinitionId,
  member: Size,
  edit mistakes: List<Mistake>,
) -> Value? {
  proved require id < @declarations.size and member < @declarations[id].members.size
  claim mistakes.size >= old mistakes.size
  claim if result is some(value) { is_indexed(value, member_counts(@declarations)) }
  claim if @can_judge()
      and literal.is_whole()
      and mistakes.is_empty()
      and @member_types[id][member] is some(wanted) {
    result is some(value) and suits(value, wanted, @outlines())
  }

  wanted = try @member_types[id][member]
  proof no_arguments_change_nothing(wanted)
  unbound = Bindings {
    arguments: [],
    outer: none,
    count: proof_only(@declarations[id].parameters.size),
  }

  @value(literal, wanted, unbound, edit mistakes)
}

fn Checker.value(
  self,
  literal: Literal,
  wanted: Type,
  bindings: Bindings,
  edit mistakes: List<Mistake>,
) -> Value? {
  proved require @admits(wanted, bindings)
  decreases (weight(literal), 1 + bindings.depth(), optional_depth(wanted))
  claim terminates
  claim mistakes.size >= old mistakes.size
  claim if result is some(value) { is_indexed(value, member_counts(@declarations)) }
  claim if @can_judge() and literal.is_whole() and mistakes.is_empty() {
    result is some(value) and suits(value, substituted(wanted, bindings.meant()), @outlines())
  }

  if literal.form is :malformed { return none }
  match wanted {
    :scalar(scalar) => scalar_value(literal, scalar, edit mistakes)
    :optional(_) if literal.form is :word("none") => :absent
    // allow(deep-input): a call moves into the literal, or out to the bindings that an outer literal
    // made, or past an optional. The parser limits how deep literals go.
    :optional(inner) => @value(literal, inner, bindings, edit mistakes)
    :parameter(place) => {
      outer = bindings.outer else return mismatch(
        literal,
        "no value here, since the type parameter could be any type",
        edit mistakes,
      )

      @value(literal, bindings.arguments[place], outer, edit mistakes)
    }
    :list(item, length) => @list_value(literal, item, length, bindings, edit mistakes)
    :map(key, item) => @map_value(literal, key, item, bindings, edit mistakes)
    :named(id, arguments) => {
      inner = Bindings { arguments, outer: bindings, count: proof_only(arguments.size) }
      if @declarations[id].kind is some(:record) {
        @record_value(literal, id, inner, edit mistakes)
      } else {
        @case_value(literal, id, inner, edit mistakes)
      }
    }
  }
}

fn Checker.list_value(
  self,
  literal: Literal,
  item_type: Type,
  length: Length?,
  bindings: Bindings,
  edit mistakes: List<Mistake>,
) -> Value? {
  proved require literal.form is not :malformed and @admits(item_type, bindings)
  decreases (weight(literal), 0, 0)
  claim mistakes.size >= old mistakes.size
  claim if result is some(value) { is_indexed(value, member_counts(@declarations)) }
  claim if @can_judge() and literal.is_whole() and mistakes.is_empty() {
    result is some(value)
      and suits(value, :list(substituted(item_type, bindings.meant()), length), @outlines())
  }

  :brackets(items) = literal.form else return mismatch(literal, list_words(length), edit mistakes)
  var values = List<Value>()
  for item in items {
    if @value(item, item_type, bindings, edit mistakes) is some(value) { values.push(value) }
  }

  if length is some(count) and items.size != count {
    message = "expected {list_words(length)}, but found {count_words(items.size)}"
    mistakes.push(Mistake { kind: :bad_value, position: literal.position, message })
    return none
  }

  if values.size == items.size { :list(values) } else { none }
}

fn list_words(length: Length?) -> Text {
  count = length else return "a list, such as `[]`"
  "a list of {count_words(count)}"
}

// Unlike `with_noun`, this writes a count as a schema does, with no commas.
fn count_words(count: Int) -> Text {
  if count == 1 { "1 item" } else { "{count} items" }
}

fn Checker.map_value(
  self,
  literal: Literal,
  key_type: Type,
  item_type: Type,
  bindings: Bindings,
  edit mistakes: List<Mistake>,
) -> Value? {
  proved require literal.form is not :malformed and @admits(:map(key_type, item_type), bindings)
  decreases (weight(literal), 0, 0)
  claim mistakes.size >= old mistakes.size
  claim if result is some(value) { is_indexed(value, member_counts(@declarations)) }
  claim if @can_judge() and literal.is_whole() and mistakes.is_empty() {
    result is some(value)
      and suits(value, substituted(:map(key_type, item_type), bindings.meant()), @outlines())
  }

  :braces(entries) =
    literal.form else return mismatch(literal, "a map, such as `\{}`", edit mistakes)
  var pairs = List<(Value, Value)>(), seen = Map<Text, Position>()
  for done, (written_key, written_item) in entries {
    invariant value_rules.has_distinct_keys(pairs)
      and every pair in pairs { seen.has(key_text(pair.0)) }
    invariant if @can_judge() and literal.is_whole() and mistakes.is_empty() {
      pairs.size == done and every pair in pairs {
        suits(pair.0, substituted(key_type, bindings.meant()), @outlines())
          and suits(pair.1, substituted(item_type, bindings.meant()), @outlines())
      }
    }

    checked_key = @value(written_key, key_type, bindings, edit mistakes)
    item = @value(written_item, item_type, bindings, edit mistakes)
    key = checked_key else continue
    text = key_text(key)
    if seen.get(text) is some(first) {
      mistakes.push(repeated(written_key.position, "this key", first))
      continue
    }

    seen[text] = written_key.position
    if item is some(value) { pairs.push((key, value)) }
  }

  if pairs.size == entries.size { :map(pairs) } else { none }
}

// A Value can hold a float, so it can't be a Map's key itself.
fn key_text(key: Value) -> Text { "{key}" }

fn Checker.case_value(
  self,
  literal: Literal,
  id: DefinitionId,
  bindings: Bindings,
  edit mistakes: List<Mistake>,
) -> Value? {
  proved require literal.form is not :malformed and @admits_members(id, bindings)
  proved require @declarations[id].kind is not some(:record | :annotation)
  decreases (weight(literal), 0, 0)
  claim mistakes.size >= old mistakes.size
  claim if result is some(value) { is_indexed(value, member_counts(@declarations)) }
  claim if @can_judge() and literal.is_whole() and mistakes.is_empty() {
    result is some(value) and suits(value, :named(id, bindings.meant()), @outlines())
  }

  declaration = @declarations[id]
  :case(name, payload) = literal.form else return mismatch(
    literal,
    "a case of {quote(declaration.name.text)}, with a dot before its name",
    edit mistakes,
  )

  Named { index, is_declared_twice } = try @member_named(id, name, edit mistakes)
  case = declaration.members[index]
  if is_declared_twice or case.is_broken { return none }
  if (payload is none) != (case.type_name is none) {
    message = "{quote(name.text)} {if payload is none { "needs a value in parentheses" } else { "holds no value" }}"
    mistakes.push(Mistake {
      kind: :bad_value,
      position: name.position,
      message,
      related: [case.name.position],
    })

    return none
  }

  written = payload else return :case(id, index, none)
  :case(id, index, try @value(written, try @member_types[id][index], bindings, edit mistakes))
}

fn Checker.member_named(
  self,
  id: DefinitionId,
  name: Name,
  edit mistakes: List<Mistake>,
) -> Named? {
  proved require id < @declarations.size

  if @member_indexes[id].get(name.text) is some(found) { return found }
  declaration = @declarations[id]
  if not declaration.excused_member_names.has(name.text) {
    noun = if declaration.kind is some(:record) { "field" } else { "case" }
    message = "{quote(declaration.name.text)} has no {noun} named {quote(name.text)}"
    mistakes.push(Mistake { kind: :bad_value, position: name.position, message })
  }

  none
}

fn repeated(position: Position, what: Str, first: Position) -> Mistake {
  Mistake { kind: :bad_value, position, message: "{what} is given twice", related: [first] }
}
