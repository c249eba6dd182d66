// Writes the things that a comparison's messages name.

must only panic explicitly

import ../breaks { Rename }
import ../mistakes { max_name_size }
import ../model { Definition, DefinitionId }
import ../schemanote { Schema }
import ./reservations { Run }

// Writes a full name. Of a long one it's the end that's kept, because that's what tells apart the
// types of one namespace.
pub fn type_name(schema: Schema, id: DefinitionId) -> Text {
  proved require id < schema.definitions.size

  var name = "", at = id
  loop {
    decreases at

    definition = schema.definitions[at]
    name = joined(definition.name, name)
    at = definition.parent else {
      name = joined(schema.files[definition.position.source].namespace, name)
      break
    }
  }

  cut(name)
}

pub fn cut(name: Str) -> Text {
  if name.size <= max_name_size { name } else { "…{name.last_bytes(max_name_size)}" }
}

// Keeps one byte too many of a long name, to show that it's long.
fn joined(outer: Str, inner: Str) -> Text {
  kept = outer.last_bytes(max_name_size + 1 - inner.size)
  if kept.is_empty() or inner.is_empty() { "{kept}{inner}" } else { "{kept}.{inner}" }
}

// Writes such as "a record with 2 type parameters".
pub fn form(definition: Definition) -> Text {
  noun = match definition.body {
    :record(_) => "a record"
    :enum(_) => "an enum"
    :variant(_) => "a variant"
    :annotation(_) => "an annotation"
  }

  count = definition.parameters.size
  if count == 0 { return noun }
  "{noun} with {count.with_noun("type parameter", "type parameters")}"
}

pub fn rename(shown: Rename) -> Text { "the rename of `{shown.old_name}` to `{shown.new_name}`" }

// Writes a run of numbers as a reservation would.
pub fn numbers(run: Run) -> Text {
  if run.first == run.last { return "{run.first}" }
  if run.last == Int.max_value() { "{run.first} to max" } else { "{run.first} to {run.last}" }
}
