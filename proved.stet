// What `compare` promises about data. In each law, `partners` is how it paired the types.

import ./breaks { Rename, spare_old_data, spare_old_readers }
import ./comparing/pairing { Pairing, pair }
import ./data_rules { Data, Step, are_all_linked, carries, corresponds, matches }
import ./model { Type }
import ./release_rules { is_type }
import ./schemanote { Schema, compare }

// If no break hurts old data, every old type has a partner, and the new version reads every old
// value.
pub proof fn old_data_is_read(
  earlier: Schema,
  later: Schema,
  renames: [Rename],
  partners: Pairing,
  stored: Data,
  from: Type,
  to: Type,
) {
  require compare(earlier, later, renames) returns found and spare_old_data(found.breaks)
  require pair(earlier, later, renames) returns chosen and chosen == partners
  require corresponds(from, to, earlier.definitions, later.definitions, partners.forward)
  require matches(stored, from, earlier.definitions, :written)
  claim matches(stored, to, later.definitions, :readable)

  is_sound(earlier)
  is_sound(later)
  carries(stored, from, to, Step {
    writer: earlier.definitions,
    reader: later.definitions,
    partners: partners.forward,
    before: :written,
    after: :readable,
  })
}

pub proof fn no_type_is_lost(earlier: Schema, later: Schema, renames: [Rename], partners: Pairing) {
  require compare(earlier, later, renames) returns found and spare_old_data(found.breaks)
  require pair(earlier, later, renames) returns chosen and chosen == partners
  claim partners.forward.size == earlier.definitions.size
    and every id, definition in earlier.definitions {
      if is_type(definition) { partners.forward[id] is not none }
    }
}

// If no break hurts old readers, the old version reads every new value of a paired type.
pub proof fn new_data_is_read(
  earlier: Schema,
  later: Schema,
  renames: [Rename],
  partners: Pairing,
  stored: Data,
  from: Type,
  to: Type,
) {
  require compare(earlier, later, renames) returns found and spare_old_readers(found.breaks)
  require pair(earlier, later, renames) returns chosen and chosen == partners
  require corresponds(from, to, later.definitions, earlier.definitions, partners.backward)
  require matches(stored, from, later.definitions, :written)
  claim matches(stored, to, earlier.definitions, :readable)

  is_sound(earlier)
  is_sound(later)
  carries(stored, from, to, Step {
    writer: later.definitions,
    reader: earlier.definitions,
    partners: partners.backward,
    before: :written,
    after: :readable,
  })
}

proof fn is_sound(schema: Schema) {
  claim are_all_linked(schema.definitions) and data_rules.avoids_reserved(schema.definitions)
}
