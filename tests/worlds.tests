// Draws small sets of declarations that use each other, for the tests that compare with a model.

import random { Rng }
import schemanote { Length, Position, Scalar, Type }
import ./helpers { pick }

pub type Kind = record | variant | enum

// The declaration at index n is named Dn, its parameters P0 and so on, and its members m0 and so
// on. A case with no payload has no type.
pub data Plan { kind: Kind, parameter_count: Size, members: List<Type?> }

// `named_share` is how many types in twenty name a declaration. Many make endless types likely.
// `depth` is how deep a type's arguments may nest.
pub fn draw_world(edit rng: Rng, named_share: Int, depth: Int = 2) -> List<Plan> {
  var plans = List.filled_by(1 + rng.below(7), _ => {
    kind = pick(edit rng, [Kind.record, :record, :record, :variant, :variant, :variant, :enum])
    parameter_count = if kind is :enum { 0 } else { pick(edit rng, [0, 0, 0, 1, 1, 1, 2, 3, 4]) }
    Plan { kind, parameter_count, members: [] }
  })

  for id in 0..plans.size {
    Plan { kind, parameter_count, .. } = plans[id]
    for _ in 0..(if kind is :record { rng.below(4) } else { 1 + rng.below(3) }) {
      is_bare = kind is :enum or (kind is :variant and rng.below(20) >= 10 + named_share / 2)
      member = draw_type(edit rng, plans, parameter_count, named_share, depth)
      plans[id].members.push(if is_bare { none } else { member })
    }
  }

  plans
}

pub fn draw_finite_world(edit rng: Rng) -> List<Plan> {
  loop {
    plans = draw_world(edit rng, 7)
    if endless_plans(plans).is_empty() { return plans }
  }
}

pub fn draw_type(
  edit rng: Rng,
  plans: [Plan],
  parameter_count: Size,
  named_share: Int,
  depth: Int,
) -> Type {
  if parameter_count > 0 and rng.below(3) == 0 { return :parameter(rng.below(parameter_count)) }
  id = rng.below(plans.size)
  is_named = rng.below(20) < named_share and (depth > 0 or plans[id].parameter_count == 0)
  if not is_named and (depth <= 0 or rng.below(3) == 0) {
    return :scalar(pick(edit rng, Scalar.all))
  }

  inner = List.filled_by(
    if is_named { plans[id].parameter_count } else { 1 },
    _ => draw_type(edit rng, plans, parameter_count, named_share, depth - 1),
  )
  if is_named { return :named(id, inner) }
  match rng.below(4) {
    0 => :list(inner[0], none)
    3 => :list(inner[0], draw_length(edit rng))
    1 if plans[id].kind is :enum => :map(:named(id, []), inner[0])
    1 => :map(:scalar(pick(edit rng, Scalar.all.filter(key => key is not :f32 | :f64))), inner[0])
    else => if inner[0] is :optional(_) { inner[0] } else { :optional(inner[0]) }
  }
}

pub fn draw_length(edit rng: Rng) -> Length { 1 + rng.below(3) }

// `names` has what to call each declaration.
pub fn type_text(shown: Type, names: [Text]) -> Text {
  match shown {
    :scalar(scalar) => scalar.name
    :list(item, none) => "list<{type_text(item, names)}>"
    :list(item, some(length)) => "list<{type_text(item, names)}, {length}>"
    :map(key, item) => "map<{type_text(key, names)}, {type_text(item, names)}>"
    :optional(inner) => "{type_text(inner, names)}?"
    :parameter(place) => "P{place}"
    :named(id, arguments) => names[id] + in_angles(arguments.map(each => type_text(each, names)))
  }
}

pub fn in_angles(items: [Text]) -> Text {
  if items.is_empty() { "" } else { "<{items.join(", ")}>" }
}

pub fn plain_names(plans: [Plan]) -> List<Text> { List.filled_by(plans.size, id => "D{id}") }

// Gives each declaration a line. A field that's a list with no length has a default, and no other
// does.
pub fn world_text(plans: [Plan]) -> Text {
  var text = ""
  for id, plan in plans {
    parameters = in_angles(List.filled_by(plan.parameter_count, place => "P{place}"))
    text.add("{plan.kind.name} D{id}{parameters} \{")
    for at, member in plan.members {
      text.add(" {at} m{at}")
      if member is some(held) { text.add(": {type_text(held, plain_names(plans))}") }
      text.add(if plan.kind is :record and member is some(:list(_, none)) { " = [];" } else { ";" })
    }

    text.add(" }\n")
  }

  text
}

// Returns the index of the declaration and of the member whose name is at a position.
pub fn member_at(plans: [Plan], position: Position) -> (Int, Int) {
  digit = world_text(plans).lines()[position.line - 1][position.column]
  (position.line - 1, digit.to_digit(10) else panic("a member's name is m and a digit"))
}

// A declaration, and which of its arguments have a finite value.
type Instance = (Int, List<Bool>)

fn instances_in(plans: [Plan]) -> List<Instance> {
  var all = List<Instance>()
  for id, plan in plans {
    for bits in 0..(1 << plan.parameter_count) {
      all.push((id, List.filled_by(plan.parameter_count, at => (bits >> at) % 2 == 1)))
    }
  }

  all
}

// Tries to build a value of every instance, until nothing new is built.
fn built_in(plans: [Plan]) -> Set<Instance> {
  var built = Set<Instance>(), known_count = -1
  while built.size > known_count {
    known_count = built.size
    for (id, given) in instances_in(plans) {
      members = plans[id].members
      ready = members.count(member => member.map(held => is_built(held, given, built)) else true)
      if ready >= if plans[id].kind is :record { members.size } else { 1 } {
        built.add((id, given))
      }
    }
  }

  built
}

// Lists the declarations that are never built, even from finite arguments.
pub fn endless_plans(plans: [Plan]) -> List<Int> {
  built = built_in(plans)
  List
    .filled_by(plans.size, id => id)
    .filter(id => not built.has((id, List.filled(plans[id].parameter_count, true))))
}

fn is_built(held: Type, given: [Bool], built: Set<Instance>) -> Bool {
  match held {
    :scalar(_) | :list(_, none) | :map(_, _) | :optional(_) => true
    :list(item, some(_)) => is_built(item, given, built)
    :parameter(place) => given[place]
    :named(id, arguments) => built.has((id, arguments.map(each => is_built(each, given, built))))
  }
}

pub type Part = declaration(Int) | argument(Int)

// Says which endless parts a value of each instance would have to hold, at any depth.
pub type Holdings { built: Set<Instance>, parts: Map<Instance, Set<Part>> = Map() }

pub fn Holdings.new(plans: [Plan]) -> Holdings {
  var holdings = Holdings { built: built_in(plans) }
  loop {
    before = copy holdings.parts
    for (id, given) in instances_in(plans) {
      for member in plans[id].members {
        found = holdings.of(member else continue, given)
        holdings.parts.get_or_insert((id, given), Set()).add_all(found)
      }
    }

    if holdings.parts == before { return holdings }
  }
}

pub fn Holdings.of(self, held: Type, given: [Bool]) -> Set<Part> {
  var found = Set<Part>()
  if is_built(held, given, @built) { return found }
  if held is :list(item, _) { return @of(item, given) }
  if held is :parameter(place) { found.add(:argument(place)) }
  :named(id, arguments) = held else return found
  found.add(:declaration(id))
  inner = @parts.get((id, arguments.map(each => is_built(each, given, @built)))) else return found
  for part in inner {
    if part is :argument(place) {
      found.add_all(@of(arguments[place], given))
    } else {
      found.add(part)
    }
  }

  found
}
