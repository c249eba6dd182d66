// Finds each old type's partner in the new version.

must only panic explicitly

import ../breaks { BadRename, Rename, RenameProblem }
import ../model { Definition, DefinitionId }
import ../release_rules { is_type }
import ../schemanote { Schema }
import ./wording

// `forward` has the partner of each old definition, and `backward` that of each new one. An
// annotation has none.
pub data Pairing { forward: List<DefinitionId?>, backward: List<DefinitionId?> }

// Only types have partners, and `forward` leads back from wherever `backward` leads.
pub spec fn Pairing.fits(self, earlier: [Definition], later: [Definition]) -> Bool {
  @forward.size == earlier.size
    and @backward.size == later.size
    and (every id, partner in @forward {
      if partner is some(other) {
        other < later.size and is_type(earlier[id]) and is_type(later[other])
      }
    })
    and every id, partner in @backward {
      if partner is some(other) { other < earlier.size and @forward[other] == id }
    }
}

// Each type is its own partner.
pub spec fn Pairing.is_identity(self, known: [Definition]) -> Bool {
  @backward == @forward and @forward.size == known.size and every id, definition in known {
    if is_type(definition) { @forward[id] == id }
  }
}

// Stands for a full name. Writing each one out would copy a long namespace for every type in it.
type NameId = Size

// The name of a type or a namespace, and what the renames make of it. `rename` is the index of the
// one that applies.
type Naming { name: NameId, renamed: NameId, rename: Size? }

const outermost: NameId = 0

type Names {
  // Each name that's been seen, by the name that it's inside and its last part.
  ids: Map<(NameId, Text), NameId> = Map(),
  // What each rename does, by its old name.
  renamings: Map<NameId, Naming> = Map(),
  // The indexes of the renames that fit a type, even if a longer one applies to it.
  fitting: Set<Size> = Set(),
}

pub fn pair(earlier: Schema, later: Schema, renames: [Rename]) -> Pairing fails BadRename {
  claim if succeeds { result.fits(earlier.definitions, later.definitions) }

  var names = Names {}, new_types = Map<NameId, DefinitionId>()

  // The new types are named first, so that no rename applies to them.
  for id, naming in names.of_types(later) {
    invariant every _, known in new_types {
      known < later.definitions.size and is_type(later.definitions[known])
    }

    new_types[naming?.name else continue] = id
  }

  is_first = List.filled_by(renames.size, at => names.add_rename(renames[at], at))
  old_types = names.of_types(earlier)
  for at, rename in renames {
    if not is_first[at] {
      fail refusal(rename, :repeated, "repeats another's old name")
    }

    if not names.fitting.has(at) { fail refusal(rename, :fits_no_type, "fits no old type") }
  }

  refuse_shared_names(earlier, old_types, renames)
  forward: List<DefinitionId?> = old_types.map(naming => new_types.get(try naming?.renamed))
  var backward: List<DefinitionId?> = List.filled(later.definitions.size, none)
  for id, partner in forward {
    if partner is some(new_id) { backward[new_id] = id }
  }

  Pairing { forward, backward }
}

fn refuse_shared_names(earlier: Schema, old_types: [Naming?], renames: [Rename]) fails BadRename {
  proved require old_types.size == earlier.definitions.size

  var owners = Map<NameId, (DefinitionId, Size?)>()
  for id, old_type in old_types {
    naming = old_type else continue
    (other, other_rename) = owners.get_or_insert(naming.renamed, (id, naming.rename))
    if other == id { continue }
    applied = [other_rename, naming.rename]
      .filter_map(at => at)
      .sorted()
      .map(at => renames.get(at) else panic("a naming's rename is one of these"))
    blamed = applied.last() else panic("two types have different names unless one is renamed")
    helper = if applied.size > 1 { ", with {wording.rename(applied[0])}," } else { "" }
    types = "`{wording.type_name(earlier, other)}` and `{wording.type_name(earlier, id)}`"
    fail BadRename {
      rename: blamed,
      problem: :shared_name,
      message: "{wording.rename(blamed)}{helper} gives {types} one name",
    }
  }
}

fn refusal(rename: Rename, problem: RenameProblem, why: Str) -> BadRename {
  BadRename { rename, problem, message: "{wording.rename(rename)} {why}" }
}

// Returns false if an earlier one has the same old name.
fn Names.add_rename(edit self, rename: Rename, at: Size) -> Bool {
  name = @id_of(rename.old_name)
  if @renamings.has(name) { return false }
  renamed = @id_of(rename.new_name)
  @renamings[name] = Naming { name, renamed, rename: at }
  true
}

// Names each definition that's a type.
fn Names.of_types(edit self, schema: Schema) -> List<Naming?> {
  claim result.size == schema.definitions.size
    and every id, naming in result { (naming is not none) == is_type(schema.definitions[id]) }

  var named = List<Naming?>(), namespaces = Map<Size, Naming>()
  for definition in schema.definitions {
    if definition.body is :annotation(_) {
      named.push(none)
      continue
    }

    source = definition.position.source
    outer = if definition.parent is some(parent) {
      named[parent] else panic("nothing is nested in an annotation")
    } else {
      namespaces.get_or_insert_by(source, () => @of_namespace(schema.files[source].namespace))
    }

    named.push(@enter(outer, definition.name))
  }

  named
}

fn Names.of_namespace(edit self, namespace: Str) -> Naming {
  var naming = @renaming_of(outermost)
    else Naming { name: outermost, renamed: outermost, rename: none }
  for part in parts_of(namespace) { naming = @enter(naming, part) }
  naming
}

// A name's own rename is longer than any that applies to what it's in, so that one wins.
fn Names.enter(edit self, outer: Naming, part: Str) -> Naming {
  name = @id_inside(outer.name, part)
  if @renaming_of(name) is some(renaming) { return renaming }
  renamed = if outer.rename is none { name } else { @id_inside(outer.renamed, part) }
  Naming { name, renamed, rename: outer.rename }
}

// Only a type's name, and those that it's inside, are looked up here.
fn Names.renaming_of(edit self, name: NameId) -> Naming? {
  renaming = try @renamings.get(name)
  if renaming.rename is some(at) { @fitting.add(at) }
  renaming
}

fn Names.id_of(edit self, full_name: Str) -> NameId {
  var name = outermost
  for part in parts_of(full_name.trim_prefix(".")) { name = @id_inside(name, part) }
  name
}

fn Names.id_inside(edit self, outer: NameId, part: Str) -> NameId {
  @ids.get_or_insert((outer, part), @ids.size + 1)
}

fn parts_of(path: Str) -> List<Str> {
  if path.is_empty() { [] } else { path.split('.').list() }
}
