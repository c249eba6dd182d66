// Finds what breaks between each old type and its partner.

part differences_proofs

must only panic explicitly

import ../breaks { Break, BreakKind, Hurts, spare_history, spare_old_data, spare_old_readers }
import ../mistakes { quote }
import ../model { Definition, Type }
import ../release_rules {
  has_slot, can_read, can_read_all, held_widens, is_type, keeps_all_history, keeps_all_numbers,
  keeps_history, keeps_numbers, widens,
}
import ../rules { heads, is_linked, is_reserved }
import ../schemanote { Schema }
import ./pairing { Pairing }
import ./sides { Member, Side }
import ./widening { reads_as }
import ./wording

// An old type and its partner.
type Pair { was: Side, now: Side, partners: read Pairing }

const old_data = Hurts { old_data: true }
const old_readers = Hurts { old_readers: true }
const both = Hurts { old_data: true, old_readers: true }
const history = Hurts { history: true }

pub fn find(earlier: Schema, later: Schema, partners: Pairing) -> List<Break> {
  proved require partners.fits(earlier.definitions, later.definitions)
  claim accounts_for_all(result, earlier.definitions, later.definitions, partners)
  claim if identical(earlier, later) and partners.is_identity(earlier.definitions) {
    result.is_empty()
  }

  var found = List<Break>()
  for id, definition in earlier.definitions {
    invariant every done in 0..id {
      if partners.forward[done] is some(partner) {
        accounts_for(found, earlier.definitions[done], later.definitions[partner], partners)
      } else {
        not is_type(earlier.definitions[done]) or not spare_old_data(found)
      }
    }

    if definition.body is :annotation(_) { continue }
    if partners.forward[id] is some(partner) {
      found.append(Pair { was: Side(earlier, id), now: Side(later, partner), partners }.breaks())
    } else {
      found.push(Break {
        kind: :removed_type,
        hurts: old_data,
        message: "the new version has no type for `{wording.type_name(earlier, id)}`",
        number: none,
        old_position: definition.position,
        new_position: none,
      })
    }
  }

  found
}

fn Pair.breaks(self) -> List<Break> {
  claim accounts_for(result, @was.definition, @now.definition, @partners)
  claim if @is_unchanged() { result.is_empty() }

  if @was.is_record() != @now.is_record()
      or @was.definition.parameters.size != @now.definition.parameters.size {
    change = "changes from {wording.form(@was.definition)} to {wording.form(@now.definition)}"
    return [@at_type(:changed_form, both, change)]
  }

  var found = List<Break>()
  for at, was in @was.members {
    invariant every i in 0..at { @accounts_for_old(found, @was.members[i]) }

    found.append(if @now.member(was.number) is some(now) { @kept(was, now) } else { @removed(was) })
  }

  for at, now in @now.members {
    invariant every was in @was.members { @accounts_for_old(found, was) }
    invariant every i in 0..at { @accounts_for_new(found, @now.members[i]) }

    if @was.member(now.number) is none { found.append(@added(now)) }
  }

  found.append(@dropped_reservations())

  // The sort is stable, and each number's breaks were found in the order of their kinds.
  found.sort_by(each => each.number else 0)
  found
}

fn Pair.added(self, now: Member) -> List<Break> {
  claim @accounts_for_added(result, now)

  if not @now.is_record() {
    return [@at_member(:added_case, old_readers, now, "is added")]
  }

  if now.can_be_filled { return [] }
  [@at_member(:added_field, old_data, now, "is added, and is required")]
}

fn Pair.removed(self, was: Member) -> List<Break> {
  claim @accounts_for_removed(result, was)

  var found = List<Break>()
  if not @was.is_record() {
    found.push(@at_member(:removed_case, old_data, was, "is removed"))
  } else if not was.can_be_filled {
    found.push(@at_member(:removed_field, old_readers, was, "is removed, and was required"))
  }

  // Its stored values would be silently lost. A case's aren't, since a reader fails on them.
  if @was.is_record() and @now.number_of(was.name) is some(number) {
    found.push(@at_member(:moved_name, both, was, "moves to number {number}"))
  }

  if not @now.reserved.has(was.number) {
    change = "is removed, and its number isn't reserved"
    found.push(@at_member(:unreserved_number, history, was, change))
  }

  found
}

fn Pair.kept(self, was: Member, now: Member) -> List<Break> {
  proved require @was.admits(was) and @now.admits(now)
  proved require @was.is_record() == @now.is_record()
  claim @accounts_for_kept(result, was, now)
  claim if @is_unchanged() and identical(was, now) { result.is_empty() }

  proof reads_as_itself(self, was)
  if @moved_name(was, now) is some(change) { return [@at_member(:moved_name, both, was, change)] }
  var found = List<Break>()
  hurts = @hurt_by_types(was, now)
  if hurts.old_data or hurts.old_readers {
    found.push(@at_member(:changed_type, hurts, now, @type_change(was, now)))
  }

  if was.has_default and not now.can_be_filled {
    found.push(@at_member(:lost_default, history, now, "loses its default"))
  }

  found
}

fn Pair.dropped_reservations(self) -> List<Break> {
  claim if @is_unchanged() { result.is_empty() }
  claim if spare_history(result) {
    every number: Int {
      if is_reserved(number, @was.definition.reserved) {
        is_reserved(number, @now.definition.reserved)
      }
    }
  }

  @was.reserved.dropped_by(@now.reserved).map(run => {
    change = "no longer reserves {wording.numbers(run)}"
    @at_type(:dropped_reservation, history, change, run.first)
  })
}

// A name that moves to another number shows that this one has come to mean something else.
fn Pair.moved_name(self, was: Member, now: Member) -> Text? {
  if was.name == now.name { return none }
  evidence = if @now.number_of(was.name) is some(number) {
    "{quote(was.name)} is now {number}"
  } else {
    "{quote(now.name)} was {try @was.number_of(now.name)}"
  }

  "is renamed {quote(now.name)}, while {evidence}"
}

fn Pair.hurt_by_types(self, was: Member, now: Member) -> Hurts {
  match (was.held, now.held) {
    (some(old_type), some(new_type)) => Hurts {
      old_data: not reads_as(old_type, new_type, @partners.forward),
      old_readers: not reads_as(new_type, old_type, @partners.backward),
    }
    (none, none) => Hurts {}
    else => both
  }
}

fn Pair.type_change(self, was: Member, now: Member) -> Text {
  proved require @was.admits(was) and @now.admits(now)

  (old_text, new_text) = (held_text(@was, was), held_text(@now, now))
  if old_text != new_text { return "changes from {old_text} to {new_text}" }

  // That takes a rename, or a parameter's name in a new place.
  "is still written {new_text}, but a name in that now means another type"
}

fn held_text(side: Side, member: Member) -> Text {
  proved require side.admits(member)

  held = member.held else return "no payload"
  "`{side.schema.styled_type_text(side.id, held, :brief)}`"
}

fn Pair.at_type(self, kind: BreakKind, hurts: Hurts, change: Str, number: Int? = none) -> Break {
  Break {
    kind,
    hurts,
    message: "{@name()} {change}",
    number,
    old_position: @was.definition.position,
    new_position: @now.definition.position,
  }
}

fn Pair.at_member(self, kind: BreakKind, hurts: Hurts, member: Member, change: Str) -> Break {
  noun = if @now.is_record() { "field" } else { "case" }
  number = member.number
  Break {
    kind,
    hurts,
    message: "{noun} {number} {quote(member.name)} of {@name()} {change}",
    number,
    old_position: @was.member(number)?.position else @was.definition.position,
    new_position: @now.member(number)?.position else @now.definition.position,
  }
}

fn Pair.name(self) -> Text { "`{wording.type_name(@now.schema, @now.id)}`" }
