import schemanote { Field, Schema, Source }

pub fn schema_of(text: Str) -> Schema { schemanote.parse([Source { name: "a", text }]) }

// Lists each mistake as "line:column kind: message".
pub fn mistakes_in(text: Str) -> List<Text> {
  _ = schema_of(text) catch refused {
    return refused.mistakes.map(
      found => "{found.position.line}:{found.position.column} {found.kind.name}: {found.message}"
    )
  }

  []
}

pub fn kinds_in(text: Str) -> List<Text> {
  _ = schema_of(text) catch refused { return refused.mistakes.map(found => copy found.kind.name) }
  []
}

pub fn fields_of(schema: Schema, full_name: Str) -> List<Field> {
  id = schema.find(full_name) else panic("the test names a definition")
  :record(fields) = schema.definitions[id].body else panic("the test names a record")
  fields
}
