// Finds what breaks between each old type and its partner.

must only panic explicitly

import ../breaks { Break, Hurts }
import ../model { Definition, DefinitionId }
import ../schemanote { Schema }
import ./pairing { Pairing }
import ./wording

// A type as one version has it.
type Side { schema: read Schema, id: DefinitionId, definition: read Definition }

type Pair { was: Side, now: Side }

const both = Hurts { old_data: true, old_readers: true }

pub fn find(earlier: Schema, later: Schema, partners: Pairing) -> List<Break> {
  var found = List<Break>()
  for id, definition in earlier.definitions {
    if definition.body is :annotation(_) { continue }
    if partners.forward[id] is some(partner) {
      found.append(Pair { was: Side(earlier, id), now: Side(later, partner) }.breaks())
    } else {
      found.push(Break {
        kind: :removed_type,
        hurts: Hurts { old_data: true },
        message: "the new version has no type for `{wording.type_name(earlier, id)}`",
        old_position: definition.position,
        new_position: none,
      })
    }
  }

  found
}

fn Side.new(schema: Schema, id: DefinitionId) -> Side {
  Side { schema, id, definition: schema.definitions[id] }
}

fn Side.is_record(self) -> Bool { @definition.body is :record(_) }

fn Side.name(self) -> Text { "`{wording.type_name(@schema, @id)}`" }

fn Pair.breaks(self) -> List<Break> {
  if @was.is_record() != @now.is_record()
      or @was.definition.parameters.size != @now.definition.parameters.size {
    change = "changes from {wording.form(@was.definition)} to {wording.form(@now.definition)}"
    return [@at_type(:changed_form, both, change)]
  }

  []
}

fn Pair.at_type(self, kind: breaks.BreakKind, hurts: Hurts, change: Str) -> Break {
  Break {
    kind,
    hurts,
    message: "{@now.name()} {change}",
    old_position: @was.definition.position,
    new_position: @now.definition.position,
  }
}
