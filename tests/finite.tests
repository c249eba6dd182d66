import random
import schemanote { Mistake, Source }
import ./helpers { kinds_in, mistakes_in, mistakes_of, schema_of }
import ./worlds { Plan, endless_plans, world_text }

const generics = """
  record Box<T> \{ 1 value: T; }
  record Maybe<T> \{ 1 value: T?; }
  variant Either<L, R> \{ 1 left: L; 2 right: R; }
  """

test "recursion is allowed wherever it can stop" {
  inner = each(
    "A?",
    "list<A>",
    "map<text, A>",
    "Maybe<A>",
    "Either<A, u8>",
    "Box<Box<A?>>",
    "Box<Maybe<A>>",
    "list<A?, 2>",
    "list<A, 2>?",
    "list<list<A>, 2>",
    "list<list<A, 2>>",
    "Maybe<list<A, 2>>",
    "list<Either<A, u8>, 4294967295>",
  )
  expect kinds_in("record A \{ 1 a: {inner}; } {generics}").is_empty()
}

test "recursion that can't stop is refused, through generic types too" {
  inner = each("A", "Box<A>", "Either<A, Box<A>>", "Box<Box<A>>")
  expect mistakes_in("record A \{ 1 a: {inner}; } {generics}") == [
    "1:8 no_finite_value: `A` has no finite value, since each has to hold another, with no list or optional between",
  ]
}

test "recursion can't stop at a list with a length, and the message says so" {
  inner = each("list<A, 1>", "list<list<A, 2>, 3>", "Box<list<A, 2>>", "list<Box<A>, 2>", "Two<A>")
  expect mistakes_in(
    "record A \{ 1 a: {inner}; } record Two<T> \{ 1 both: list<T, 2>; } {generics}"
  )
    == [
      "1:8 no_finite_value: `A` has no finite value, since each has to hold another, and a list with a length can't be empty",
    ]
}

expect kinds_in(`variant Tree { 1 leaf; 2 branch: list<Tree, 2>; }`).is_empty()

test "a list with a length is only blamed for a knot that it takes part in" {
  expect mistakes_in("""
    record Holder \{ 1 a: list<A, 2>; }
    record A \{ 1 b: list<B, 2>; }
    record B \{ 1 a: A; }
    record Own \{ 1 own: Own; 2 a: list<A, 2>; 3 n: list<u8, 2>; }
    """)
    == [
      "2:8 no_finite_value: `A` has no finite value, since it and `B` have to hold each other, and a list with a length can't be empty",
      "4:8 no_finite_value: `Own` has no finite value, since each has to hold another, with no list or optional between",
    ]
}

expect kinds_in(`variant Nest<T> { 1 leaf: T; 2 deeper: Nest<list<T>>; }`).is_empty()
expect kinds_in(`record Grow<T> { 1 deeper: Grow<list<T>>; }`) == ["no_finite_value"]

expect kinds_in(`record A { 1 a: E; 2 b: V; } enum E {} variant V {}`)
  == ["no_finite_value", "no_finite_value"]

test "a knot is reported once, with its fields, and what only holds it isn't" {
  _ = schema_of("""
    record Holder \{ 1 a: A; }
    variant Choice \{ 1 a: A; 2 again: Choice; }
    record A \{ 1 b: B; 2 n: u8; }
    record B \{ 1 a: A; 2 own: Own; }
    record Own \{ 1 own: Own; }
    """) catch refused {
    expect "{refused}".lines() == [
      "a:3:8: `A` has no finite value, since it and `B` have to hold each other, with no list or optional between (see a:3:14, a:4:14)",
      "a:5:8: `Own` has no finite value, since each has to hold another, with no list or optional between (see a:5:16)",
    ]

    return
  }

  expect false
}

test "a type that a generic type's other case would mend isn't reported, in any order" {
  holder = `record A { 1 g: G<A>; } variant G<T> { 1 t: T; 2 z: Z; }`
  endless = `record Z { 1 z: Z; }`
  found = mistakes_in(each("{holder} {endless}", "{endless} {holder}"))
  expect found.size == 1 and found[0].contains("`Z` has no finite value")
}

test "an argument of a type that's finite anyway doesn't join two mistakes into one" {
  text = `record A { 1 a: A; 2 b: Maybe<B>; } record B { 1 b: B; 2 a: A; }`
  expect kinds_in(text + generics) == ["no_finite_value", "no_finite_value"]
}

test "an argument that an endless generic type only keeps in an optional isn't blamed" {
  two = `record Two<P, Q> { 1 p: P; 2 q: Q?; }`
  expect mistakes_in("record B \{ 1 a: A; }\nrecord A \{ 1 x: Two<A, B>; }\n{two}") == [
    "2:8 no_finite_value: `A` has no finite value, since each has to hold another, with no list or optional between",
  ]

  expect kinds_in("record B \{ 1 a: A; 2 b: B; } record A \{ 1 x: Two<A, B>; } {two}")
    == ["no_finite_value", "no_finite_value"]
}

test "an endless generic type doesn't hide a cycle through its other fields" {
  node = `record Node<T> { 1 value: T; 2 next: Node<T>; }`
  expect mistakes_in("{node}\nrecord A \{ 1 n: Node<A>; }\nrecord B \{ 1 n: Node<u8>; }") == [
    "1:8 no_finite_value: `Node` has no finite value, since each has to hold another, with no list or optional between",
    "2:8 no_finite_value: `A` has no finite value, since each has to hold another, with no list or optional between",
  ]
}

expect kinds_in(`variant V { 1 v: V; 2 w: Unknown; }`) == ["unknown_name"]
expect kinds_in(`variant V { 1 v: V; 2 ?; }`) == ["syntax"]
expect kinds_in(`record R { 1 r: R; 2 ?; }`) == ["no_finite_value", "syntax"]

test "a type that shuffles its many parameters stops at max_steps" {
  names = List.filled_by(40, at => "P{at}")
  rotated = (names[1..] + names[..1]).join(", ")
  swapped = (names[1..2] + names[..1] + names[2..]).join(", ")
  text = """
    variant S<{names.join(", ")}> \{ 1 a: S<{rotated}>; 2 b: S<{swapped}>; 3 c: All<{names.join(", ")}>; }
    record All<{names.join(", ")}> \{ {List.filled_by(40, at => "{at} f{at}: P{at};").join(" ")} }
    record A \{ 1 s: S<{"A, u8, ".repeat(20)}>; }
    """

  _ = schemanote.parse([Source { name: "a", text }], max_steps: 5_000) catch refused {
    expect refused.mistakes.map(found => found.kind) == [:too_complex]
    return
  }

  expect false
}

test "a knot that sheds one mistake at a time is reported in full, or stops at max_steps" {
  var text = "record K0 \{ 1 own: K0; }", hub = ""
  for n in 1..50 {
    text.add("variant V{n} \{ 1 a: K{n - 1}; 2 b: Hub; } record K{n} \{ 1 own: K{n}; 2 v: V{n}; }")
    hub.add("{n} k{n}: K{n};")
  }

  text.add("record Hub \{ {hub} }")
  expect kinds_in(text) == List.filled(50, "no_finite_value")
  _ = schemanote.parse([Source { name: "a", text }], max_steps: 1_000) catch refused {
    expect refused.mistakes.count(found => found.kind is :too_complex) == 1
    return
  }

  expect false
}

// Returns the world with just the fields that the mistakes list made finite, as an author would.
fn mended(plans: [Plan], mistakes: [Mistake]) -> List<Plan> {
  var changed = copy plans
  for position in mistakes.flat_map(found => found.related) {
    (id, at) = worlds.member_at(plans, position)
    changed[id].members[at] = :scalar(:u8)
  }

  changed
}

// Each field that the mistake lists has to hold each type that it lists.
fn check_is_one_knot(plans: [Plan], fields: [(Int, Int)]) {
  holdings = worlds.Holdings.new(plans)
  for (id, at) in fields {
    field_type = plans[id].members[at] else panic("a case with no payload is finite")
    held = holdings.of(field_type, List.filled(plans[id].parameter_count, true))
    expect fields.all(((other, _)) => held.has(:declaration(other)))
  }
}

fn check_knots(plans: [Plan]) {
  mistakes = mistakes_of([world_text(plans)])
  endless = endless_plans(plans)
  expect mistakes.is_empty() == endless.is_empty()
  all_mended = mended(plans, mistakes)
  expect endless_plans(all_mended).is_empty() and kinds_in(world_text(all_mended)).is_empty()
  for at, found in mistakes {
    alone = mended(plans, mistakes[..at] + mistakes[at + 1..])
    still_endless = endless_plans(alone)
    expect found.kind is :no_finite_value and not found.related.is_empty()
    expect found.related.all(field => endless.has(field.line - 1))
    expect found.related.any(field => still_endless.has(field.line - 1))
    check_is_one_knot(alone, found.related.map(field => worlds.member_at(plans, field)))
  }
}

test "in any world, the mistakes are enough to mend, and none follows from the others" (seed: u64) {
  var rng = random.new(seed)
  for _ in 0..20 { check_knots(worlds.draw_world(edit rng, 12 + rng.below(9))) }
  for depth in 3..=5 {
    check_knots(worlds.draw_world(edit rng, 12 + rng.below(9), depth))
  }
}
