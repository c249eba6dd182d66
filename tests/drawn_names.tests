// Draws several texts whose namespaces, declarations and parameters share a few names, uses one
// name somewhere, and says what it means by searching a plain list of full names.

import random { Rng }
import schemanote { Annotation, Schema, Source, Type }
import ./helpers { pick }
import ./worlds { in_angles }

type Kind = namespace | parameter | record | variant | enum | annotation

// `source` is the text that declares it, and `outer` the index of what it's in.
type Named { path: List<Text>, kind: Kind, source: Int, outer: Int?, has_parameter: Bool = false }

// A name that isn't a type is an annotation, which stands on `user` or on a member of it.
table Role      | is_type: Bool {
  item_type     | true
  optional_type | true
  key_type      | true
  on_user       | false
  on_member     | false
}

type Use { user: Int, role: Role, is_absolute: Bool, words: List<Text>, has_argument: Bool }

const words: List<Text> = ["a", "b", "c", "d"]

// The kinds of name to draw from, and the most names to draw.
type Mix { kinds: List<Kind>, max_count: Int }

const every_kind = Mix {
  kinds: [:parameter, :parameter, :record, :record, :variant, :enum, :annotation],
  max_count: 11,
}

// With so few words, these often hide each other.
const many_records = Mix { kinds: [:record], max_count: 40 }

// Each text's first entry is its namespace, which may have no words.
fn draw_names(edit rng: Rng, mix: Mix) -> List<Named> {
  var all = List<Named>()
  for source in 0..1 + rng.below(3) {
    path = List.filled_by(rng.below(3), _ => pick(edit rng, words))
    all.push(Named { path, kind: :namespace, source, outer: none })
  }

  for _ in 0..rng.below(mix.max_count + 1) {
    outer = rng.below(all.size)
    path = all[outer].path + [pick(edit rng, words)]
    is_taken = all.any(other => other.path.first_items(path.size) == path)
    if all[outer].kind is :parameter | :annotation or (is_taken and rng.below(30) > 0) { continue }
    kind = pick(edit rng, mix.kinds)
    if kind is :parameter {
      if all[outer].kind is :namespace | :enum or all[outer].has_parameter { continue }
      all[outer].has_parameter = true
    }

    all.push(Named { path, kind, source: all[outer].source, outer })
  }

  all
}

// Returns none if there's no way to write the use that was drawn.
fn draw_use(edit rng: Rng, all: [Named]) -> Use? {
  user = rng.below(all.size)
  role = pick(edit rng, Role.all)
  can_write = match all[user].kind {
    :record | :variant => true
    :enum => not role.is_type
    :annotation => role is not :on_member
    :namespace => role is :on_user and not all[user].path.is_empty()
    :parameter => false
  }

  target = pick(edit rng, all)
  var used = copy target.path.last_items(1 + rng.below(3))
  if used.is_empty() or rng.below(8) == 0 { used.push(pick(edit rng, words)) }
  if rng.below(6) == 0 {
    used = List.filled_by(1 + rng.below(3), _ => pick(edit rng, words))
  }

  has_argument = target.has_parameter != (rng.below(8) == 0) and role.is_type
  if not can_write { return none }
  Use { user, role, is_absolute: rng.below(5) == 0, words: used, has_argument }
}

fn item_text(all: [Named], at: Int, use: Use) -> Text {
  name = "{if use.is_absolute { "." } else { "" }}{use.words.join(".")}"
  with_argument = if use.has_argument { "{name}<u8>" } else { name }
  role: Role? = if at == use.user { use.role } else { none }
  before = if role is some(:on_user) { "@{name} " } else { "" }
  on_member = if role is some(:on_member) { "@{name} " } else { "" }
  member_type = match role {
    some(:item_type) => "list<{with_argument}>"
    some(:optional_type) => "{with_argument}?"
    some(:key_type) => "map<{with_argument}, u8>"
    else => "u8"
  }

  var parameters = List<Text>(), inside = ""
  for index, other in all {
    if other.outer != at { continue }
    if other.kind is :parameter { parameters.push(other.path[other.path.size - 1]) }
    inside.add(item_text(all, index, use))
  }

  path = all[at].path
  head = "{before}{all[at].kind.name} {path.last_items(1).join("")}{in_angles(parameters)}"
  match all[at].kind {
    :parameter => ""
    :namespace if path.is_empty() => inside
    :namespace => "{before}namespace {path.join(".")}; {inside}"
    :annotation if role?.is_type == true => "{head}: {member_type};"
    :annotation => "{head};"
    :enum => "{head} \{ {on_member}1 x; {inside} }"
    :record | :variant => "{head} \{ {on_member}1 x: {member_type}; {inside} }"
  }
}

// A namespace declares each of the names that its own begins with.
fn declares(named: Named, path: [Text]) -> Bool {
  if named.kind is :namespace {
    named.path.first_items(path.size) == path
  } else {
    named.path == path
  }
}

type Refusal { kind: Text }

// Returns what the use stands for, or fails with the kind of its mistake.
fn meant(all: [Named], use: Use) -> Named {
  user = all[use.user]
  var scope = if use.is_absolute { [] } else { copy user.path }
  if use.role is :on_user and user.kind is not :namespace { _ = scope.pop() }
  while not scope.is_empty() and not all.any(named => declares(named, scope + [use.words[0]])) {
    _ = scope.pop()
  }

  found = all.first_where(named => declares(named, scope + use.words))
    else fail Refusal { kind: "unknown_name" }

  is_own = found.outer == use.user and use.words.size == 1
  if found.kind is :namespace
      or (found.kind is :parameter and not is_own)
      or (found.kind is :annotation) == use.role.is_type {
    fail Refusal { kind: "misused_name" }
  }

  if found.has_parameter != use.has_argument { fail Refusal { kind: "type_arguments" } }
  if use.role is :key_type and found.kind is not :enum { fail Refusal { kind: "map_key" } }
  found
}

// Returns the full name of what the schema links its one use to.
fn linked_name(schema: Schema) -> Text {
  var annotations = schema.files.flat_map(file => file.annotations)
  for id, definition in schema.definitions {
    (held, on_member): (Type?, List<Annotation>) = match definition.body {
      :record(fields) => (fields[0].field_type, fields[0].annotations)
      :enum(cases) | :variant(cases) => (cases[0].payload, cases[0].annotations)
      :annotation(taken) => (taken, [])
    }

    annotations.append(definition.annotations + on_member)
    some(:list(used, _) | :optional(used) | :map(used, _)) = held else continue
    if used is :named(target, _) { return schema.full_name(target) }
    if used is :parameter(place) {
      return "{schema.full_name(id)}.{definition.parameters[place]}"
    }
  }

  schema.full_name(annotations[0].definition)
}

fn texts_of(all: [Named], use: Use) -> List<Text> {
  all.filter(named => named.outer is none).map(named => item_text(all, named.source, use))
}

// Puts what the schema writes for the type in the place of the use, which has to mean the same.
fn check_reads_back(all: [Named], use: Use, schema: Schema) {
  target = schema.find(linked_name(schema)) else return
  owner = schema.find(all[use.user].path.join(".")) else panic("the user is a definition")
  written = schema.type_text(owner, :named(target, []))
  again = Use {
    ..use,
    is_absolute: written.starts_with("."),
    words: written.trim_prefix(".").split('.').map(word => copy word),
  }

  reread = schemanote.parse(texts_of(all, again).map(text => Source { name: "a", text }))
  expect linked_name(reread) == linked_name(schema)
}

// Returns the kind of the mistake, or else "accepted".
fn check_drawn_use(edit rng: Rng, mix: Mix) -> Text? {
  all = draw_names(edit rng, mix)
  use = try draw_use(edit rng, all)
  texts = texts_of(all, use)
  has_clash = all.any(
    named => named.kind is not :namespace and all.count(other => declares(other, named.path)) > 1
  )

  schema = schemanote.parse(texts.map(text => Source { name: "a", text })) catch refused {
    kinds = refused.mistakes.map(found => copy found.kind.name)
    expect kinds.has("duplicate_name") == has_clash
    if has_clash { return "duplicate_name" }
    expect meant(all, use) fails Refusal(refusal) and kinds == [refusal.kind]
    return kinds[0]
  }

  expect not has_clash and linked_name(schema) == meant(all, use).path.join(".")
  if use.role.is_type { check_reads_back(all, use, schema) }
  for named in all {
    full_name = named.path.join(".")
    expect schema.find(full_name).map(id => schema.full_name(id))
      == if named.kind is :namespace | :parameter { none } else { full_name }
  }

  for id in 0..schema.definitions.size { expect schema.find(schema.full_name(id)) == id }
  "accepted"
}

test "a type, a key or an annotation is what a search of every text's full names finds" (
  seed: u64,
) {
  var rng = random.new(seed)
  for _ in 0..150 { _ = check_drawn_use(edit rng, every_kind) }
  for _ in 0..20 { _ = check_drawn_use(edit rng, many_records) }
}

test "the drawn uses end in every way that they can" {
  var rng = random.new(1)
  endings = List.filled_by(3_000, _ => check_drawn_use(edit rng, every_kind) else "")
  for ending in [
    "accepted", "duplicate_name", "unknown_name", "misused_name", "type_arguments", "map_key",
  ] {
    expect endings.count(each => each == ending) >= 10
  }
}
