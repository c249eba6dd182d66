// Writes the things that a comparison's messages name.

must only panic explicitly

import ../breaks { Rename }
import ../model { Definition, DefinitionId, Type }
import ../rules { heads, is_linked }
import ../schemanote { Schema }
import ./reservations { Run }

const max_name_size = 200

// A long full name is cut, since many messages may repeat it. It's the end that's kept, because
// that's what tells apart the types of one namespace.
pub fn type_name(schema: Schema, id: DefinitionId) -> Text {
  proved require id < schema.definitions.size

  var name = "", at = id
  loop {
    decreases at

    definition = schema.definitions[at]
    name = joined(definition.name, name)
    at = definition.parent else {
      name = joined(schema.files[definition.position.source].namespace, name)
      break
    }
  }

  cut(name)
}

fn cut(name: Str) -> Text {
  if name.size <= max_name_size { name } else { "…{name.last_bytes(max_name_size)}" }
}

// Keeps one byte too many of a long name, to show that it's long.
fn joined(outer: Str, inner: Str) -> Text {
  kept = outer.last_bytes(max_name_size + 1 - inner.size)
  if kept.is_empty() or inner.is_empty() { "{kept}{inner}" } else { "{kept}.{inner}" }
}

// Writes such as "a record with 2 type parameters".
pub fn form(definition: Definition) -> Text {
  noun = match definition.body {
    :record(_) => "a record"
    :enum(_) => "an enum"
    :variant(_) => "a variant"
    :annotation(_) => "an annotation"
  }

  count = definition.parameters.size
  if count == 0 { return noun }
  "{noun} with {count.with_noun("type parameter", "type parameters")}"
}

pub fn rename(shown: Rename) -> Text { "the rename of `{shown.old_name}` to `{shown.new_name}`" }

// Writes a type that's used in the definition `owner`. Unlike Schema.type_text, it cuts long names.
pub fn type_text(schema: Schema, owner: DefinitionId, shown: Type) -> Text {
  proved require owner < schema.definitions.size
    and is_linked(shown, heads(schema.definitions), schema.definitions[owner].parameters.size)

  match shown {
    :scalar(scalar) => scalar.name
    :list(item, none) => "list<{type_text(schema, owner, item)}>"
    :list(item, some(length)) => "list<{type_text(schema, owner, item)}, {length}>"
    :map(key, item) => "map<{type_text(schema, owner, key)}, {type_text(schema, owner, item)}>"
    :optional(inner) => "{type_text(schema, owner, inner)}?"
    :parameter(place) => cut(schema.definitions[owner].parameters[place])
    :named(id, arguments) if arguments.is_empty() => type_name(schema, id)
    :named(id, arguments) =>
      "{type_name(schema, id)}<{arguments.map(each => type_text(schema, owner, each)).join(", ")}>"
  }
}

// Writes a run of numbers as a reservation would.
pub fn numbers(run: Run) -> Text {
  if run.first == run.last { return "{run.first}" }
  if run.last == Int.max_value() { "{run.first} to max" } else { "{run.first} to {run.last}" }
}
