// Draws a small schema, and then new versions of it by an author's edits.

import random { Rng }
import schemanote { Rename, Scalar, Type }
import ./helpers { kinds_in, pick, rename }
import ./worlds { Kind, Plan, in_angles }

// Every number that's used or reserved is below this.
pub const number_count = 7

data Item { number: Int, name: Text, held: Type?, has_default: Bool }

data Draft {
  name: Text,
  parent: Size?,
  kind: Kind,
  parameter_count: Size,
  items: List<Item>,
  reserved: List<(Int, Int)> = [],
}

// A draft keeps its index from one version to the next.
pub data Version { namespace: Text, drafts: List<Draft> }

const member_names: List<Text> = ["m0", "m1", "m2", "m3", "m4", "m5"]

pub fn draw_first(edit rng: Rng) -> Version {
  var version = Version { namespace: pick(edit rng, ["", "a", "a.b"]), drafts: [] }
  for id, plan in worlds.draw_finite_world(edit rng) {
    version.drafts.push(Draft {
      name: "D{id}",
      parent: draw_parent(edit rng, id),
      kind: plan.kind,
      parameter_count: plan.parameter_count,
      items: List.filled_by(plan.members.size, at => Item {
        number: at,
        name: member_names[at],
        held: plan.members[at],
        has_default: rng.below(3) == 0,
      }),
      reserved: List.filled_by(rng.below(3), _ => (3 + rng.below(2), 4 + rng.below(3))),
    })
  }

  version
}

fn draw_parent(edit rng: Rng, id: Int) -> Size? {
  if id > 0 and rng.below(2) == 0 { rng.below(id) } else { none }
}

// Makes a few edits that leave the schema acceptable, and lists most of the renames among them.
pub fn Version.draw_next(self, edit rng: Rng) -> (Version, List<Rename>) {
  var next = copy self
  for _ in 0..1 + rng.below(12) {
    var edited = copy next
    edited.change(edit rng)
    if kinds_in(edited.text()).is_empty() { next = edited }
  }

  var renames = List<Rename>()
  if next.namespace != @namespace { renames.push(rename(@namespace, next.namespace)) }
  for id, draft in @drafts {
    if (draft.name, draft.parent) != (next.drafts[id].name, next.drafts[id].parent) {
      renames.push(rename(@full_name(id), next.full_name(id)))
    }
  }

  renames.retain(_ => rng.below(6) > 0)
  if rng.below(4) == 0 {
    renames.push(rename(@draw_name(edit rng), next.draw_name(edit rng)))
  }

  rng.shuffle(edit renames)
  (next, renames)
}

// Returns a type's full name, or just the start of one.
fn Version.draw_name(self, edit rng: Rng) -> Text {
  name = @full_name(rng.below(@drafts.size))
  if rng.below(3) == 0 { name[..rng.below(name.size)].trim_suffix(".") } else { name }
}

fn Version.change(edit self, edit rng: Rng) {
  id = rng.below(@drafts.size)
  plans = @drafts.map(each => Plan {
    kind: each.kind,
    parameter_count: each.parameter_count,
    members: [],
  })

  drawn = worlds.draw_type(edit rng, plans, plans[id].parameter_count, 5, 2)
  (number, name) = (rng.below(number_count), pick(edit rng, member_names))
  edit draft = @drafts[id]
  match rng.below(25) {
    0 => @namespace = pick(edit rng, ["", "a", "a.b", "b"])
    1 => draft.name = "D{rng.below(9)}"
    2 => draft.parent = draw_parent(edit rng, id)
    3 => draft.kind = pick(edit rng, Kind.all)
    4 => draft.parameter_count = rng.below(3)
    5 => @drafts.push(Draft { ..draft, name: "D{rng.below(9)}" })
    6 => draft.reserved.push((number, number + rng.below(number_count - number)))
    7 => _ = draft.reserved.pop()
    8 => rng.shuffle(edit draft.items)
    9..=12 => draft.items.push(Item { number, name, held: drawn, has_default: rng.below(2) == 0 })
    24 => for edit item in draft.items { item.has_default = false }
    choice => if not draft.items.is_empty() {
      at = rng.below(draft.items.size)
      edit item = draft.items[at]
      match choice {
        13 => item.name = name
        14 => item.number = number
        15 | 16 => item.has_default = not item.has_default
        17 => item.held = if rng.below(3) == 0 { none } else { drawn }
        18..=20 => item.held = item.held.map(held => nudged(edit rng, held))
        21 if at > 0 => draft.items.edit_two(0, at, (a, b) => swap(edit a.name, edit b.name))
        else => {
          gone = draft.items.remove(at).number
          if rng.below(4) > 0 { draft.reserved.push((gone, gone)) }
        }
      }
    }
  }
}

// Changes a little of a type, often so that one of the two reads as the other.
fn nudged(edit rng: Rng, held: Type) -> Type {
  if rng.below(3) == 0 {
    return if held is :optional(inner) { inner } else { :optional(held) }
  }

  match held {
    :scalar(_) => :scalar(pick(edit rng, Scalar.all))
    :list(item, _) if rng.below(2) == 0 =>
      :list(item, if rng.below(3) == 0 { none } else { worlds.draw_length(edit rng) })
    :list(item, length) => :list(nudged(edit rng, item), length)
    :map(key, item) if rng.below(2) == 0 => :map(nudged(edit rng, key), item)
    :map(key, item) => :map(key, nudged(edit rng, item))
    :optional(inner) => :optional(nudged(edit rng, inner))
    :parameter(_) => :parameter(rng.below(2))
    :named(id, arguments) => :named(id, arguments.map(each => nudged(edit rng, each)))
  }
}

fn Version.full_name(self, id: Int) -> Text {
  outer = @drafts[id].parent.map(parent => @full_name(parent)) else @namespace
  if outer.is_empty() { @drafts[id].name } else { "{outer}.{@drafts[id].name}" }
}

pub fn Version.text(self) -> Text {
  (if @namespace.is_empty() { "" } else { "namespace {@namespace};\n" }) + @text_inside(none)
}

fn Version.text_inside(self, parent: Size?) -> Text {
  names = List.filled_by(@drafts.size, id => ".{@full_name(id)}")
  var text = ""
  for id, draft in @drafts {
    if draft.parent != parent { continue }
    parameters = in_angles(List.filled_by(draft.parameter_count, place => "P{place}"))
    text.add("{draft.kind.name} {draft.name}{parameters} \{\n{@text_inside(id)}")
    for item in draft.items {
      text.add("  {item.number} {item.name}")
      if draft.kind is not :enum and item.held is some(held) {
        text.add(": {worlds.type_text(@fitted(held), names)}")
        if draft.kind is :record and item.has_default and default_for(held) is some(value) {
          text.add(" = {value}")
        }
      }

      text.add(";\n")
    }

    for (first, last) in draft.reserved { text.add("  reserved {first} to {last};\n") }
    text.add("}\n")
  }

  text
}

// Gives each use of a type as many arguments as that now takes.
fn Version.fitted(self, held: Type) -> Type {
  match held {
    :scalar(_) | :parameter(_) => held
    :list(item, length) => :list(@fitted(item), length)
    :map(key, item) => :map(key, @fitted(item))
    :optional(inner) => :optional(@fitted(inner))
    :named(id, arguments) => :named(
      id,
      List.filled_by(
        @drafts[id].parameter_count,
        at => arguments.get(at).map(each => @fitted(each)) else :scalar(:u8),
      ),
    )
  }
}

fn default_for(held: Type) -> Text? {
  match held {
    :scalar(:bool) => "true"
    :scalar(:text | :bytes) => `""`
    :scalar(_) => "0"
    :list(_, none) => "[]"
    :list(item, some(length)) => "[{"{try default_for(item)},".repeat(length)}]"
    :map(_, _) => "\{}"
    :optional(_) => "none"
    :parameter(_) | :named(_, _) => none
  }
}
