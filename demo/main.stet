// A small generator. It reads the schema files that it's given, and prints a reference to them in
// Markdown, or else their mistakes.

import io
import schemanote { Annotation, DefinitionId, Schema, Source }

fn main() -> u8 {
  if Env.args().is_empty() { return io.report(2, "give the schema files to read") }
  files = Env.args().map(path => (path.text(), io.read_text("{path}")))
  schema = schemanote.parse(files.map(((name, text)) => Source { name, text })) catch refused {
    io.print_error("{refused}")
    return 1
  }

  for id in 0..schema.definitions.size { Console.print(section(schema, id)) }
  0
}

fn section(schema: Schema, id: DefinitionId) -> Text {
  definition = schema.definitions[id]
  var lines = List<Text>()
  match definition.body {
    :record(fields) => for field in fields {
      var code = "{field.name}: {schema.type_text(id, field.field_type)}"
      if field.default is some(value) { code.add(" = {schema.value_text(value)}") }
      lines.push("- {field.number} `{code}`{remarks(schema, field.annotations, field.comment)}")
    }
    :enum(cases) | :variant(cases) => for case in cases {
      payload = case.payload.map(held => ": {schema.type_text(id, held)}") else ""
      lines.push(
        "- {case.number} `{case.name}{payload}`{remarks(schema, case.annotations, case.comment)}"
      )
    }
    :annotation(some(taken)) =>
      lines.push("An annotation that takes `{schema.type_text(id, taken)}`.")
    :annotation(none) => lines.push("An annotation.")
  }

  parameters = if definition.parameters.is_empty() {
    ""
  } else {
    "<{definition.parameters.join(", ")}>"
  }

  about = remarks(schema, definition.annotations, definition.comment).trim()
  if not about.is_empty() { lines.insert(0, "{about}\n") }
  "## `{schema.full_name(id)}{parameters}`\n{lines.join("\n")}\n"
}

fn remarks(schema: Schema, annotations: [Annotation], comment: Str) -> Text {
  var text = ""
  for annotation in annotations {
    argument = annotation.value.map(value => "({schema.value_text(value)})") else ""
    text.add(" `@{schema.full_name(annotation.definition)}{argument}`")
  }

  for line in comment.lines() { text.add(" {line}") }
  text
}
