// What the proofs know of two versions, from the breaks that weren't found.

part of differences

// `found` has a break for each way in which the two versions fall short of suiting each other.
pub spec fn accounts_for_all(
  found: [Break],
  earlier: [Definition],
  later: [Definition],
  partners: Pairing,
) -> Bool {
  (if spare_old_data(found) {
    can_read_all(earlier, later, partners.forward) and every id, definition in earlier {
      if is_type(definition) { partners.forward[id] is not none }
    }
  })
    and (if spare_old_readers(found) { can_read_all(later, earlier, partners.backward) })
    and (if spare_either(found) { keeps_all_numbers(earlier, later, partners.forward) })
    and if spare_old_data(found) and spare_history(found) {
      keeps_all_history(earlier, later, partners.forward)
    }
}

spec fn spare_either(found: [Break]) -> Bool { spare_old_data(found) or spare_old_readers(found) }

// The same, for a type and its partner.
spec fn accounts_for(found: [Break], was: Definition, now: Definition, partners: Pairing) -> Bool {
  (if spare_old_data(found) { can_read(was, now, partners.forward) })
    and (if spare_old_readers(found) { can_read(now, was, partners.backward) })
    and (if spare_either(found) { keeps_numbers(was, now) })
    and if spare_old_data(found) and spare_history(found) { keeps_history(was, now) }
}

// The same, for a member that both versions have.
spec fn Pair.accounts_for_kept(self, found: [Break], was: Member, now: Member) -> Bool {
  (if spare_old_data(found) { held_widens(was.held, now.held, @partners.forward) })
    and (if spare_old_readers(found) { held_widens(now.held, was.held, @partners.backward) })
    and (if spare_either(found) { was.name == now.name or not @now.has_name(was.name) })
    and if spare_old_data(found) and spare_history(found) and was.can_be_filled {
      now.can_be_filled
    }
}

spec fn Pair.accounts_for_removed(self, found: [Break], was: Member) -> Bool {
  (if spare_old_data(found) { @was.is_record() })
    and (if spare_old_readers(found) { not @was.is_record() or was.can_be_filled })
    and (if spare_either(found) and @was.is_record() { not @now.has_name(was.name) })
    and if spare_history(found) { is_reserved(was.number, @now.definition.reserved) }
}

spec fn Pair.accounts_for_added(self, found: [Break], now: Member) -> Bool {
  (if spare_old_data(found) { not @now.is_record() or now.can_be_filled })
    and if spare_old_readers(found) { @now.is_record() }
}

spec fn Pair.accounts_for_old(self, found: [Break], was: Member) -> Bool {
  (has_slot(@now.definition, was.number) or @accounts_for_removed(found, was))
    and every now in @now.members {
      if now.number == was.number { @accounts_for_kept(found, was, now) }
    }
}

spec fn Pair.accounts_for_new(self, found: [Break], now: Member) -> Bool {
  has_slot(@was.definition, now.number) or @accounts_for_added(found, now)
}

spec fn Pair.is_unchanged(self) -> Bool {
  identical(@was.definition, @now.definition) and @partners.is_identity(@was.schema.definitions)
}

proof fn reads_as_itself(pair: Pair, member: Member) {
  require pair.was.admits(member)
  claim if pair.is_unchanged() { held_widens(member.held, member.held, pair.partners.forward) }

  if pair.is_unchanged() and member.held is some(held) {
    widens_to_itself(
      held, pair.was.schema.definitions, pair.was.definition.parameters.size, pair.partners,
    )
  }
}

proof fn widens_to_itself(held: Type, known: [Definition], count: Int, partners: Pairing) {
  require is_linked(held, heads(known), count) and partners.is_identity(known)
  claim widens(held, held, partners.forward)

  match held {
    :scalar(_) | :parameter(_) => {}
    :list(inner, _) | :optional(inner) => widens_to_itself(inner, known, count, partners)
    :map(key, item) => {
      widens_to_itself(key, known, count, partners)
      widens_to_itself(item, known, count, partners)
    }
    :named(_, own) => {
      prove every each in own { widens(each, each, partners.forward) } by {
        widens_to_itself(each, known, count, partners)
      }
    }
  }
}
