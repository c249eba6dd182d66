// Finds each old type's partner in the new version.

must only panic explicitly

import ../model { DefinitionId }
import ../schemanote { Schema }

// `forward` has the partner of each old definition, and `backward` that of each new one. An
// annotation has none.
pub data Pairing { forward: List<DefinitionId?>, backward: List<DefinitionId?> }

// Stands for a full name. Writing each one out would copy a long namespace for every type in it.
type NameId = Size

const outermost: NameId = 0

// Has the id of each name that's been seen, by the name that it's inside and its last part.
type Names { ids: Map<(NameId, Text), NameId> = Map() }

pub fn pair(earlier: Schema, later: Schema) -> Pairing {
  var names = Names {}, new_types = Map<NameId, DefinitionId>()
  for id, name in names.of_types(later) { new_types[name else continue] = id }

  var forward = List<DefinitionId?>()
  var backward: List<DefinitionId?> = List.filled(later.definitions.size, none)
  for id, name in names.of_types(earlier) {
    partner = name.map(known => new_types.get(known)) else none
    forward.push(partner)
    if partner is some(new_id) { backward[new_id] = id }
  }

  Pairing { forward, backward }
}

// Returns the name of each definition that's a type.
fn Names.of_types(edit self, schema: Schema) -> List<NameId?> {
  var named = List<NameId?>(), namespaces = Map<Size, NameId>()
  for definition in schema.definitions {
    if definition.body is :annotation(_) {
      named.push(none)
      continue
    }

    source = definition.position.source
    outer = if definition.parent is some(parent) {
      named[parent] else panic("nothing is nested in an annotation")
    } else {
      namespaces.get_or_insert_by(source, () => @of_path(schema.files[source].namespace))
    }

    named.push(@inside(outer, definition.name))
  }

  named
}

fn Names.of_path(edit self, path: Str) -> NameId {
  var name = outermost
  for part in parts_of(path) { name = @inside(name, part) }
  name
}

fn Names.inside(edit self, outer: NameId, part: Str) -> NameId {
  @ids.get_or_insert((outer, part), @ids.size + 1)
}

fn parts_of(path: Str) -> List<Str> {
  if path.is_empty() { [] } else { path.split('.').list() }
}
