// Draws small sets of declarations that use each other, for the tests that compare with a model.

import random { Rng }
import schemanote { Scalar, Type }

pub type Kind = record | variant | enum

// The declaration at index n is named Dn, its parameters P0 and so on, and its members m0 and so
// on. A case with no payload has no type.
pub data Plan { kind: Kind, parameter_count: Size, members: List<Type?> }

// `named_share` is how many types in twenty name a declaration. Many make endless types likely.
pub fn draw_world(edit rng: Rng, named_share: Int) -> List<Plan> {
  var plans = List.filled_by(1 + rng.below(7), _ => {
    kind = pick(edit rng, [Kind.record, :record, :record, :variant, :variant, :variant, :enum])
    parameter_count = if kind is :enum { 0 } else { pick(edit rng, [0, 0, 0, 1, 1, 1, 2, 3, 4]) }
    Plan { kind, parameter_count, members: [] }
  })

  for id in 0..plans.size {
    Plan { kind, parameter_count, .. } = plans[id]
    for _ in 0..(if kind is :record { rng.below(4) } else { 1 + rng.below(3) }) {
      is_bare = kind is :enum or (kind is :variant and rng.below(20) >= 10 + named_share / 2)
      member = draw_type(edit rng, plans, parameter_count, named_share, 2)
      plans[id].members.push(if is_bare { none } else { member })
    }
  }

  plans
}

pub fn draw_finite_world(edit rng: Rng) -> List<Plan> {
  loop {
    plans = draw_world(edit rng, 7)
    if endless_plans(plans).is_empty() { return plans }
  }
}

pub fn pick<T: Copy + Owned>(edit rng: Rng, choices: [T]) -> T { choices[rng.below(choices.size)] }

pub fn draw_type(
  edit rng: Rng,
  plans: [Plan],
  parameter_count: Size,
  named_share: Int,
  depth: Int,
) -> Type {
  if parameter_count > 0 and rng.below(3) == 0 { return :parameter(rng.below(parameter_count)) }
  id = rng.below(plans.size)
  is_named = rng.below(20) < named_share and (depth > 0 or plans[id].parameter_count == 0)
  if not is_named and (depth <= 0 or rng.below(3) == 0) {
    return :scalar(pick(edit rng, Scalar.all))
  }

  inner = List.filled_by(
    if is_named { plans[id].parameter_count } else { 1 },
    _ => draw_type(edit rng, plans, parameter_count, named_share, depth - 1),
  )
  if is_named { return :named(id, inner) }
  match rng.below(3) {
    0 => :list(inner[0])
    1 if plans[id].kind is :enum => :map(:named(id, []), inner[0])
    1 => :map(:scalar(pick(edit rng, Scalar.all.filter(key => key is not :f32 | :f64))), inner[0])
    else => if inner[0] is :optional(_) { inner[0] } else { :optional(inner[0]) }
  }
}

// `names` has what to call each declaration.
pub fn type_text(shown: Type, names: [Text]) -> Text {
  match shown {
    :scalar(scalar) => scalar.name
    :list(item) => "list<{type_text(item, names)}>"
    :map(key, item) => "map<{type_text(key, names)}, {type_text(item, names)}>"
    :optional(inner) => "{type_text(inner, names)}?"
    :parameter(place) => "P{place}"
    :named(id, arguments) => names[id] + in_angles(arguments.map(each => type_text(each, names)))
  }
}

pub fn in_angles(items: [Text]) -> Text {
  if items.is_empty() { "" } else { "<{items.join(", ")}>" }
}

pub fn plain_names(plans: [Plan]) -> List<Text> { List.filled_by(plans.size, id => "D{id}") }

// Gives each declaration a line. A field that's a list has a default, and no other does.
pub fn world_text(plans: [Plan]) -> Text {
  var text = ""
  for id, plan in plans {
    parameters = in_angles(List.filled_by(plan.parameter_count, place => "P{place}"))
    text.add("{plan.kind.name} D{id}{parameters} \{")
    for at, member in plan.members {
      text.add(" {at} m{at}")
      if member is some(held) { text.add(": {type_text(held, plain_names(plans))}") }
      text.add(if plan.kind is :record and member is some(:list(_)) { " = [];" } else { ";" })
    }

    text.add(" }\n")
  }

  text
}

// Tries to build a value of every declaration with every mix of finite and endless arguments, until
// nothing new is built. Lists those that are never built, even from finite arguments.
pub fn endless_plans(plans: [Plan]) -> List<Int> {
  var built = Set<(Int, List<Bool>)>(), known_count = -1
  while built.size > known_count {
    known_count = built.size
    for id, plan in plans {
      for bits in 0..(1 << plan.parameter_count) {
        given = List.filled_by(plan.parameter_count, at => (bits >> at) % 2 == 1)
        ready =
          plan.members.count(member => member.map(held => is_built(held, given, built)) else true)
        if ready >= if plan.kind is :record { plan.members.size } else { 1 } {
          built.add((id, given))
        }
      }
    }
  }

  List
    .filled_by(plans.size, id => id)
    .filter(id => not built.has((id, List.filled(plans[id].parameter_count, true))))
}

fn is_built(held: Type, given: [Bool], built: Set<(Int, List<Bool>)>) -> Bool {
  match held {
    :scalar(_) | :list(_) | :map(_, _) | :optional(_) => true
    :parameter(place) => given[place]
    :named(id, arguments) => built.has((id, arguments.map(each => is_built(each, given, built))))
  }
}
