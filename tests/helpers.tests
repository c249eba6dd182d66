import random { Rng }
import schemanote { Comparison, Field, Mistake, Rename, Schema, Source }

pub fn pick<T: Copy + Owned>(edit rng: Rng, choices: [T]) -> T { choices[rng.below(choices.size)] }

// Names each of up to three texts by its index.
pub fn sources_of(texts: [Text]) -> List<Source> {
  List.filled_by(texts.size, at => Source { name: ["0", "1", "2"][at], text: texts[at] })
}

pub fn schema_of(text: Str) -> Schema { schemanote.parse([Source { name: "a", text }]) }

// The list is empty if the texts are accepted.
pub fn mistakes_of(texts: [Str]) -> List<Mistake> {
  _ = schemanote.parse(texts.map(text => Source { name: "a", text })) catch refused {
    return refused.mistakes
  }

  []
}

// Writes a mistake as "line:column kind: message".
pub fn mistake_line(found: Mistake) -> Text {
  "{found.position.line}:{found.position.column} {found.kind.name}: {found.message}"
}

pub fn mistakes_in(text: Str) -> List<Text> { mistakes_of([text]).map(mistake_line) }

// Lists the mistakes of several texts, each as "text:line:column kind". The first text is 1.
pub fn places_in(texts: [Str]) -> List<Text> {
  mistakes_of(texts).map(found => {
    at = found.position
    "{at.source + 1}:{at.line}:{at.column} {found.kind.name}"
  })
}

pub fn kinds_in(text: Str) -> List<Text> { mistakes_of([text]).map(found => copy found.kind.name) }

pub fn fields_of(schema: Schema, full_name: Str) -> List<Field> {
  id = schema.find(full_name) else panic("the test names a definition")
  :record(fields) = schema.definitions[id].body else panic("the test names a record")
  fields
}

pub fn comparison_of(old_text: Str, new_text: Str, renames: [Rename] = []) -> Comparison {
  schemanote.compare(
    schemanote.parse([Source { name: "old", text: old_text }]),
    schemanote.parse([Source { name: "new", text: new_text }]),
    renames,
  )
}

pub fn break_lines(old_text: Str, new_text: Str, renames: [Rename] = []) -> List<Text> {
  "{comparison_of(old_text, new_text, renames)}".lines().map(line => copy line)
}

// Lists each break as "kind: what it hurts".
pub fn break_kinds(old_text: Str, new_text: Str) -> List<Text> {
  comparison_of(old_text, new_text).breaks.map(found => "{found.kind.name}: {found.hurts}")
}

pub fn rename(old_name: Str, new_name: Str) -> Rename { Rename { old_name, new_name } }
