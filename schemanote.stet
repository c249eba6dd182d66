// Parses a notation for records, enums and variants with numbered fields into a resolved schema,
// and compares versions of one. README.md describes the notation, and model.stet the parts of a
// Schema.

pub module

must only panic explicitly

import ./assembly
import ./breaks
import ./checks/annotations
import ./checks/default_cycles
import ./checks/finite
import ./checks/members
import ./checks/scopes { Scopes }
import ./checks/types
import ./checks/values
import ./comparing/differences
import ./comparing/pairing
import ./comparing/wording
import ./finite_rules
import ./mistakes
import ./model
import ./text_rules
import ./reading/literals
import ./reading/parser
import ./reading/syntax { Tree }
import ./rules
import ./value_rules

pub type Annotation = model.Annotation
pub type BadRename = breaks.BadRename
pub type Body = model.Body
pub type Break = breaks.Break
pub type BreakKind = breaks.BreakKind
pub type Case = model.Case
pub type Definition = model.Definition
pub type DefinitionId = model.DefinitionId
pub type Field = model.Field
pub type File = model.File
pub type Hurts = breaks.Hurts
pub type Length = model.Length
pub type Mistake = mistakes.Mistake
pub type MistakeKind = mistakes.MistakeKind
pub type NumberRange = model.NumberRange
pub type Position = model.Position
pub type Rename = breaks.Rename
pub type RenameProblem = breaks.RenameProblem
pub type Scalar = model.Scalar
pub type Type = model.Type
pub type Value = model.Value

// `name` is only used to say where something is, so it needn't be a path.
pub data Source { name: Str, text: Str }

// Only `parse` makes one. It has a file for each source, and lists every definition, including the
// nested ones, in the order they were written.
pub type Schema {
  pub readonly files: List<File>,
  pub readonly definitions: List<Definition>,
  scopes: Scopes,
}
  // No member's number or name repeats, or is reserved.
  claim every definition in @definitions { rules.is_well_numbered(definition) }
  claim every definition in @definitions { rules.is_well_named(definition) }
  // Every type is linked.
  claim every definition in @definitions {
    rules.are_linked(
      rules.types_in(definition.body),
      rules.heads(@definitions),
      definition.parameters.size,
    )
  }
  // Every default and every annotation's value is of its type.
  claim every definition in @definitions {
    value_rules.has_suitable_defaults(definition.body, value_rules.outlines(@definitions))
  }
  claim every definition in @definitions {
    value_rules.is_well_annotated(definition, value_rules.outlines(@definitions))
  }
  claim every file in @files {
    value_rules.are_well_applied(file.annotations, value_rules.outlines(@definitions))
  }
  // Every type has a finite value.
  claim finite_rules.are_finite(value_rules.outlines(@definitions), rules.heads(@definitions))
  // Each definition has a scope.
  claim every id in 0..@definitions.size { @scopes.has(id) }
  // Following parents always ends, at one of the files.
  claim every id, definition in @definitions {
    definition.position.source < @files.size
      and if definition.parent is some(parent) { parent < id }
  }

// The mistakes are in the order of their positions. As text, it has a line for each.
pub data Refused { source_names: List<Text>, mistakes: List<Mistake> }

Refused is Shown {
  fn text(self) -> Text {
    @mistakes
      .map(mistake => {
        others = mistake.related.map(position => @place(position)).join(", ")
        "{@place(mistake.position)}: {mistake.message}{if others.is_empty() { "" } else { " (see {others})" }}"
      })
      .join("\n")
  }
}

// Writes a position as "shop.schema:3:14".
pub fn Refused.place(self, position: Position) -> Text { place_in(@source_names, position) }

fn place_in(source_names: [Text], position: Position) -> Text {
  "{item_at(source_names, position.source)}:{position.line}:{position.column}"
}

// Reads the sources as one schema, in which each can use the others' names.
//
// Whether a generic type has a finite value can take time exponential in its parameters, so
// `max_steps` limits that work. Each use of a generic type takes a few steps. Nothing else counts,
// apart from sorting out endless types that are tangled with each other.
pub fn parse(sources: [Source], max_steps: Size = 10_000_000) -> Schema fails Refused {
  claim terminates

  var tree = Tree {}, found = List<Mistake>()
  for source in sources { found.append(parser.read_source(edit tree, source.text)) }

  resolve(sources, tree, found, max_steps)
}

// Checks and links what was read. `syntax_mistakes` has those that reading it found.
fn resolve(
  sources: [Source],
  tree: Tree,
  take syntax_mistakes: List<Mistake>,
  max_steps: Size,
) -> Schema fails Refused {
  proved require tree.is_ordered() and tree.files.size == sources.size
  proved require tree.is_whole() or syntax_mistakes.size > 0

  // No two definitions have the same full name.
  claim if succeeds { text_rules.has_unique_names(tree) }

  // There's a definition for each declaration, with its names, numbers and positions.
  claim if succeeds {
    result.definitions.size == tree.declarations.size and every id, written in tree.declarations {
      text_rules.is_as_written(written, result.definitions[id])
    }
  }

  // Each type is the one that's written, and each name in it leads to the nearest definition.
  claim if succeeds {
    every id, definition in result.definitions {
      text_rules.are_member_types(tree, id, rules.types_in(definition.body))
    }
  }

  // The same goes for each annotation.
  claim if succeeds {
    (every id, definition in result.definitions {
      text_rules.has_its_annotations(tree, id, definition)
    })
      and result.files.size == tree.files.size
      and every source, file in result.files {
        text_rules.are_annotations(
          tree,
          text_rules.namespace_of(tree, source),
          tree.files[source].preface,
          file.annotations,
        )
      }
  }

  var found = syntax_mistakes
  names = Scopes.new(tree, edit found)
  member_types = types.link_members(tree, names, edit found)
  finite.check(tree.declarations, member_types, max_steps, edit found)
  checker = values.Checker.new(tree.declarations, member_types)
  defaults = checker.defaults(edit found)
  default_cycles.check(tree.declarations, defaults, edit found)
  applied = annotations.check(tree, names, checker, edit found)
  found.append(members.check(tree.declarations))
  if not found.is_empty() {
    found.sort_by(mistake => mistake.position)
    fail Refused { source_names: sources.map(source => copy source.name), mistakes: found }
  }

  proof scopes.names_are_unique(names, tree)
  prove checker.can_judge()
  files = List.filled_by(
    sources.size,
    at => assembly.file(sources[at].name, tree.files[at], applied.files[at]),
  )
  definitions = List.filled_by(
    tree.declarations.size,
    id => assembly.definition(
      tree.declarations[id],
      member_types[id],
      defaults[id],
      applied.declarations[id],
    ),
  )
  prove rules.heads(definitions) == types.heads(tree.declarations)
  prove value_rules.outlines(definitions) == checker.outlines()
  Schema { files, definitions, scopes: names }
}

// Returns the definition with a full name such as "shop.Order.Line", which may have a leading dot.
pub fn Schema.find(self, full_name: Str) -> DefinitionId? { @scopes.find(full_name) }

// Returns a definition's name after those of its namespace and the definitions around it.
pub fn Schema.full_name(self, id: DefinitionId) -> Text {
  decreases id
  claim terminates

  definition = item_at(@definitions, id)
  outer = if definition.parent is some(parent) {
    // allow(deep-input): the parser limits nesting.
    @full_name(parent)
  } else {
    @files[definition.position.source].namespace
  }

  if outer.is_empty() { definition.name } else { "{outer}.{definition.name}" }
}

// Writes a type that's used in the definition `owner`, with full names, as in
// "list<shop.Page<T>>?". A name that would mean something else there gets a leading dot.
pub fn Schema.type_text(self, owner: DefinitionId, shown: Type) -> Text {
  @styled_type_text(owner, shown, :exact)
}

// An `exact` name reads back as the same type. A message's names are `brief`: a long one is cut,
// and none has a leading dot.
internal type NameStyle = exact | brief

internal fn Schema.styled_type_text(
  self,
  owner: DefinitionId,
  shown: Type,
  style: NameStyle,
) -> Text {
  // A caller may pass a type from another parse, but a message's is always one of this schema's.
  proved require style is :exact
    or (owner < @definitions.size
      and rules.is_linked(shown, rules.heads(@definitions), @definitions[owner].parameters.size))

  match shown {
    :scalar(scalar) => scalar.name
    :list(item, none) => "list<{@styled_type_text(owner, item, style)}>"
    :list(item, some(length)) => "list<{@styled_type_text(owner, item, style)}, {length}>"
    :map(key, value) =>
      "map<{@styled_type_text(owner, key, style)}, {@styled_type_text(owner, value, style)}>"
    :optional(inner) => "{@styled_type_text(owner, inner, style)}?"
    :parameter(place) => match style {
      :exact => item_at(item_at(@definitions, owner).parameters, place)
      :brief => wording.cut(@definitions[owner].parameters[place])
    }
    :named(id, arguments) => {
      var text = match style {
        :exact => @name_in(owner, id)
        :brief => wording.type_name(self, id)
      }

      for at, argument in arguments {
        text.add(if at == 0 { "<" } else { ", " })
        text.add(@styled_type_text(owner, argument, style))
      }

      if not arguments.is_empty() { text.add(">") }
      text
    }
  }
}

fn Schema.name_in(self, owner: DefinitionId, id: DefinitionId) -> Text {
  if owner >= @definitions.size { not_of_this_schema() }
  name = @full_name(id)
  if @scopes.hides(owner, name.cut('.').0) { ".{name}" } else { name }
}

// Writes one of this schema's values in the notation.
pub fn Schema.value_text(self, value: Value) -> Text {
  match value {
    :absent => "none"
    :bool(truth) => "{truth}"
    :integer(number) => "{number}"
    // A string leaves out the sign of a zero.
    :float(number) if number.bits() == (-0.0).bits() => "-0"
    :float(number) => "{number}"
    :text(text) => "\"{literals.escaped(text)}\""
    :bytes(bytes) => "[{bytes.map(byte => "{byte}").join(", ")}]"
    :list(items) => "[{items.map(item => @value_text(item)).join(", ")}]"
    :map(pairs) =>
      "\{{pairs.map(((key, item)) => "{@value_text(key)}: {@value_text(item)}").join(", ")}}"
    :record(id, given) => {
      :record(fields) = item_at(@definitions, id).body else not_of_this_schema()
      "\{{given.map(((index, item)) => "{item_at(fields, index).name}: {@value_text(item)}").join(", ")}}"
    }
    :case(id, index, payload) => {
      (:enum(cases) | :variant(cases)) = item_at(@definitions, id).body else not_of_this_schema()
      if payload is some(item) {
        ".{item_at(cases, index).name}({@value_text(item)})"
      } else {
        ".{item_at(cases, index).name}"
      }
    }
  }
}

// The breaks are in the order of the old types, then of their numbers, and then of BreakKind. As
// text, it has a line for each.
pub data Comparison {
  old_source_names: List<Text>,
  new_source_names: List<Text>,
  breaks: List<Break>,
}

Comparison is Shown {
  fn text(self) -> Text { @breaks.map(found => @line(found)).join("\n") }
}

// Writes a break as "new.schema:3:14: …, which hurts old data (see old.schema:3:14)".
pub fn Comparison.line(self, found: Break) -> Text {
  old_place = place_in(@old_source_names, found.old_position)
  words = "{found.message}, which hurts {found.hurts}"
  position = found.new_position else return "{old_place}: {words}"
  "{place_in(@new_source_names, position)}: {words} (see {old_place})"
}

// Finds everything that a new version of a schema breaks. Types pair by full name, after the
// renames. A rename carries along what's inside, and the longest that fits applies.
pub fn compare(old_schema: Schema, new_schema: Schema, renames: [Rename] = []) -> Comparison
    fails BadRename {
  // proved.stet says what follows from this for data.
  claim if succeeds {
    pairing.pair(old_schema, new_schema, renames) returns chosen
      and differences.accounts_for_all(
        result.breaks, old_schema.definitions, new_schema.definitions, chosen,
      )
  }

  claim terminates

  partners = pairing.pair(old_schema, new_schema, renames)
  Comparison {
    old_source_names: old_schema.files.map(file => copy file.name),
    new_source_names: new_schema.files.map(file => copy file.name),
    breaks: differences.find(old_schema, new_schema, partners),
  }
}

// Follows an index that the caller has passed in.
fn item_at<T>(items: [T], index: Size) -> read T { items.get(index) else not_of_this_schema() }

fn not_of_this_schema() -> never {
  panic("the id, type, value or position is from another parse")
}
