// What `compare` promises about data. In each law, `partners` is how it paired the types.

import ./breaks { Rename, spare_history, spare_old_data, spare_old_readers }
import ./comparing/pairing { Pairing, pair }
import ./data_rules { Data, Step, are_all_linked, carries, corresponds, matches, matches_less }
import ./model { Type }
import ./release_rules { can_read_all, is_type, keeps_all_history, keeps_all_numbers }
import ./schemanote { Schema, compare }

// If no break hurts old data, every old type has a partner, and the new version reads every old
// value.
pub proof fn old_data_is_read(
  earlier: Schema,
  later: Schema,
  renames: [Rename],
  partners: Pairing,
  stored: Data,
  from: Type,
  to: Type,
) {
  require compare(earlier, later, renames) returns found and spare_old_data(found.breaks)
  require pair(earlier, later, renames) returns chosen and chosen == partners
  require corresponds(from, to, earlier.definitions, later.definitions, partners.forward)
  require matches(stored, from, earlier.definitions, :written)
  claim matches(stored, to, later.definitions, :readable)

  is_sound(earlier)
  is_sound(later)  // A step needs this of both versions.
  carries(stored, from, to, Step {
    writer: earlier.definitions,
    reader: later.definitions,
    partners: partners.forward,
    before: :written,
    after: :readable,
  })
}

pub proof fn no_type_is_lost(earlier: Schema, later: Schema, renames: [Rename], partners: Pairing) {
  require compare(earlier, later, renames) returns found and spare_old_data(found.breaks)
  require pair(earlier, later, renames) returns chosen and chosen == partners
  claim partners.forward.size == earlier.definitions.size
    and every id, definition in earlier.definitions {
      if is_type(definition) { partners.forward[id] is not none }
    }
}

// If no break hurts old readers, the old version reads every new value of a paired type.
pub proof fn new_data_is_read(
  earlier: Schema,
  later: Schema,
  renames: [Rename],
  partners: Pairing,
  stored: Data,
  from: Type,
  to: Type,
) {
  require compare(earlier, later, renames) returns found and spare_old_readers(found.breaks)
  require pair(earlier, later, renames) returns chosen and chosen == partners
  require corresponds(from, to, later.definitions, earlier.definitions, partners.backward)
  require matches(stored, from, later.definitions, :written)
  claim matches(stored, to, earlier.definitions, :readable)

  is_sound(earlier)
  is_sound(later)  // A step needs this of both versions.
  carries(stored, from, to, Step {
    writer: later.definitions,
    reader: earlier.definitions,
    partners: partners.backward,
    before: :written,
    after: :readable,
  })
}

// If no break hurts old data, or none hurts old readers, a field that a record and its partner both
// name has one number in both.
pub proof fn no_field_moves(earlier: Schema, later: Schema, renames: [Rename], partners: Pairing) {
  require compare(earlier, later, renames) returns found
    and (spare_old_data(found.breaks) or spare_old_readers(found.breaks))
  require pair(earlier, later, renames) returns chosen and chosen == partners
  claim keeps_all_numbers(earlier.definitions, later.definitions, partners.forward)
}

// `renames` and `partners` lead here from the release before. `used` is what the data is stored as.
pub data Release { schema: Schema, renames: List<Rename>, partners: Pairing, used: Type }

// After any series of releases with no break that hurts old data or history, the last reads what
// any of them wrote.
pub proof fn all_data_is_read(series: [Release], writer: Size, stored: Data) {
  require writer < series.size
    and matches(stored, series[writer].used, series[writer].schema.definitions, :written)

  spec last = series[series.size - 1]

  claim if every at in 1..series.size {
    compare(series[at - 1].schema, series[at].schema, series[at].renames) returns found
      and spare_old_data(found.breaks)
      and spare_history(found.breaks)
      and pair(series[at - 1].schema, series[at].schema, series[at].renames) returns chosen
      and chosen == series[at].partners
      and series[at].follows(series[at - 1])
  } {
    matches(stored, last.used, last.schema.definitions, :readable)
  }

  // What's written counts as inherited, each release keeps it so, and what's inherited is readable.
  if are_safe(series) {
    matches_less(
      stored,
      series[writer].used,
      series[writer].schema.definitions,
      :written,
      :inherited,
    )
    is_inherited(series, writer, series.size - 1, stored)
    matches_less(stored, last.used, last.schema.definitions, :inherited, :readable)
  }
}

spec fn Release.follows(self, was: Release) -> Bool {
  corresponds(was.used, @used, was.schema.definitions, @schema.definitions, @partners.forward)
}

spec fn are_safe(series: [Release]) -> Bool {
  every at in 1..series.size {
    (was, now) = (series[at - 1], series[at])
    can_read_all(was.schema.definitions, now.schema.definitions, now.partners.forward)
      and keeps_all_history(was.schema.definitions, now.schema.definitions, now.partners.forward)
      and now.follows(was)
  }
}

proof fn is_inherited(series: [Release], writer: Int, reader: Int, stored: Data) {
  require 0 <= writer <= reader < series.size and are_safe(series)
  require matches(stored, series[writer].used, series[writer].schema.definitions, :inherited)
  decreases reader
  claim matches(stored, series[reader].used, series[reader].schema.definitions, :inherited)

  if reader > writer {
    (was, now) = (series[reader - 1], series[reader])
    is_inherited(series, writer, reader - 1, stored)
    is_sound(was.schema)
    is_sound(now.schema)  // A step needs this of both versions.
    carries(stored, was.used, now.used, Step {
      writer: was.schema.definitions,
      reader: now.schema.definitions,
      partners: now.partners.forward,
      before: :inherited,
      after: :inherited,
    })
  }
}

// A schema has no breaks with itself, given that each type is paired with itself.
pub proof fn none_with_itself(schema: Schema) {
  require pair(schema, schema, []) returns chosen and chosen.is_identity(schema.definitions)
  claim if compare(schema, schema, []) returns found { found.breaks.is_empty() }
}

// A step from one version to another needs this of both, and Schema's own claims give it.
proof fn is_sound(schema: Schema) {
  claim are_all_linked(schema.definitions) and data_rules.avoids_reserved(schema.definitions)
}
