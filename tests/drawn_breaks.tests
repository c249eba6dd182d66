// Compares drawn versions by a plain model of README.md's breaks. Unlike the package, the model
// works on written-out names, and tries every number.

import random { Rng }
import schemanote {
  BadRename, BreakKind, Definition, DefinitionId, Position, Rename, RenameProblem, Schema, Type,
}
import ./drawn_values { bounds }
import ./helpers { schema_of }
import ./releases { number_count }

fn type_ids(schema: Schema) -> List<DefinitionId> {
  List
    .filled_by(schema.definitions.size, id => DefinitionId(id))
    .filter(id => schema.definitions[id].body is not :annotation(_))
}

fn fits(rename: Rename, name: Str) -> Bool {
  rename.old_name.is_empty() or "{name}.".starts_with("{rename.old_name}.")
}

fn applying(renames: [Rename], name: Str) -> Rename? {
  renames.filter(each => fits(each, name)).max_by(each => each.old_name.size)
}

fn renamed(name: Str, renames: [Rename]) -> Text {
  rename = applying(renames, name) else return name
  "{rename.new_name}.{name[rename.old_name.size..].trim_prefix(".")}".trim_chars(".")
}

// Lists everything that could rightly be refused.
fn bad_renames(schema: Schema, renames: [Rename]) -> List<(Rename, RenameProblem)> {
  names = type_ids(schema).map(id => schema.full_name(id))
  var bad = List<(Rename, RenameProblem)>()
  for at, rename in renames {
    if renames[..at].any(other => other.old_name == rename.old_name) {
      bad.push((rename, :repeated))
    }

    if not names.any(name => fits(rename, name)) { bad.push((rename, :fits_no_type)) }
  }

  for name in names {
    if names.count(other => renamed(other, renames) == renamed(name, renames)) > 1 {
      bad.push((applying(renames, name) else continue, :shared_name))
    }
  }

  bad
}

data Member { name: Text, held: Type?, has_default: Bool, position: Position }

fn members_of(definition: Definition) -> Map<Int, Member> {
  match definition.body {
    :record(fields) => Map.of(
      fields,
      field => (
        field.number,
        Member {
          name: field.name,
          held: field.field_type,
          has_default: field.default is not none,
          position: field.position,
        },
      ),
    )
    :enum(cases) | :variant(cases) => Map.of(
      cases,
      case => (
        case.number,
        Member { name: case.name, held: case.payload, has_default: false, position: case.position },
      ),
    )
    :annotation(_) => Map()
  }
}

fn is_required(member: Member) -> Bool {
  not member.has_default and member.held is not some(:optional(_))
}

fn reserves(definition: Definition, number: Int) -> Bool {
  definition.reserved.any(range => range.first <= number <= range.last)
}

// `pairs` has each of the writer's types with the reader's.
fn reads_as(from: Type, to: Type, pairs: [(Size, Size)]) -> Bool {
  if to is :optional(inner) {
    return reads_as(if from is :optional(held) { held } else { from }, inner, pairs)
  }

  match (from, to) {
    (:scalar(a), :scalar(b)) if bounds(a) is some(narrow) and bounds(b) is some(wide) =>
      wide.0 <= narrow.0 and narrow.1 <= wide.1
    (:scalar(:f32), :scalar(:f64)) => true
    (:scalar(_) | :parameter(_), _) => from == to
    (:list(_, none), :list(_, some(_))) => false
    (:list(_, some(m)), :list(_, some(n))) if m != n => false
    (:list(a, _), :list(b, _)) => reads_as(a, b, pairs)
    (:map(a, b), :map(c, d)) => reads_as(a, c, pairs) and reads_as(b, d, pairs)
    (:named(a, given), :named(b, taken)) => pairs.has((a, b))
      and (given.size != taken.size
        or not List.filled_by(given.size, at => reads_as(given[at], taken[at], pairs)).has(false))
    else => false
  }
}

// A kind, what it hurts, and a number.
type Finding = (BreakKind, Text, Int?)

const both = "old data and old readers"

fn findings(was: Definition, now: Definition, pairs: [(Size, Size)]) -> List<Finding> {
  is_record = was.body is :record(_)
  if is_record != (now.body is :record(_)) or was.parameters.size != now.parameters.size {
    return [(:changed_form, both, none)]
  }

  (olds, news) = (members_of(was), members_of(now))
  is_dropped = List.filled_by(number_count, n => reserves(was, n) and not reserves(now, n))
  var found = List<Finding>()
  for n in 0..number_count {
    match (olds.get(n), news.get(n)) {
      (none, none) => {}
      (none, some(_)) if not is_record => found.push((:added_case, "old readers", n))
      (none, some(b)) => if is_required(b) { found.push((:added_field, "old data", n)) }
      (some(a), none) => {
        if is_record and is_required(a) { found.push((:removed_field, "old readers", n)) }
        if not is_record { found.push((:removed_case, "old data", n)) }
        if is_record and news.any((_, each) => each.name == a.name) {
          found.push((:moved_name, both, n))
        }

        if not reserves(now, n) { found.push((:unreserved_number, "history", n)) }
      }
      (some(a), some(b))
        if news.any((m, each) => m != n and each.name == a.name)
          or olds.any((m, each) => m != n and each.name == b.name) =>
            found.push((:moved_name, both, n))
      (some(a), some(b)) => {
        reads = match (a.held, b.held) {
          (some(x), some(y)) =>
            (reads_as(x, y, pairs), reads_as(y, x, pairs.map(pair => (pair.1, pair.0))))
          else => (a.held == b.held, a.held == b.held)
        }

        match reads {
          (true, true) => {}
          (false, true) => found.push((:changed_type, "old data", n))
          (true, false) => found.push((:changed_type, "old readers", n))
          (false, false) => found.push((:changed_type, both, n))
        }

        if a.has_default and is_required(b) { found.push((:lost_default, "history", n)) }
      }
    }

    if is_dropped[n] and (n == 0 or not is_dropped[n - 1]) {
      found.push((:dropped_reservation, "history", n))
    }
  }

  found
}

fn position_in(definition: Definition, finding: Finding) -> Position {
  if finding is (:dropped_reservation, _, _) { return definition.position }
  number = finding.2 else return definition.position
  members_of(definition).get(number)?.position else definition.position
}

fn expected_breaks(
  earlier: Schema,
  later: Schema,
  renames: [Rename],
) -> List<(Finding, Position, Position?)> {
  pairs = type_ids(earlier).filter_map(id => {
    name = renamed(earlier.full_name(id), renames)
    (id, try type_ids(later).first_where(other => later.full_name(other) == name))
  })

  type_ids(earlier).flat_map(id => {
    was = earlier.definitions[id]
    pair = pairs.first_where(pair => pair.0 == id)
      else return [((:removed_type, "old data", none), was.position, none)]
    now = later.definitions[pair.1]
    findings(was, now, pairs)
      .map(each => (each, position_in(was, each), some(position_in(now, each))))
  })
}

// Returns the names of the kinds of break that were found, or of the problem with a rename.
fn check_drawn_release(edit rng: Rng) -> List<Text> {
  first = releases.draw_first(edit rng)
  (next, renames) = first.draw_next(edit rng)
  (earlier, later) = (schema_of(first.text()), schema_of(next.text()))
  expect schemanote.compare(later, later).breaks.is_empty()

  bad = bad_renames(earlier, renames)
  comparison = schemanote.compare(earlier, later, renames) catch BadRename(refusal) {
    expect bad.has((refusal.rename, refusal.problem))
    return [refusal.problem.name]
  }

  expect bad.is_empty()
  expect comparison.breaks.map(
    each => ((each.kind, "{each.hurts}", each.number), each.old_position, each.new_position)
  ) == expected_breaks(earlier, later, renames)
  expect "{comparison}".lines().size == comparison.breaks.size
  comparison.breaks.map(each => copy each.kind.name)
}

test "the breaks and the refusals are the model's, and a version has none with itself" (seed: u64) {
  var rng = random.new(seed)
  for _ in 0..10 { _ = check_drawn_release(edit rng) }
}

test "drawn releases have every kind of break and of bad rename" {
  var rng = random.new(1)
  seen = List.filled_by(400, _ => check_drawn_release(edit rng)).flat_map(names => names)
  for kind in BreakKind.all { expect seen.count(name => name == kind.name) >= 3 }
  for problem in RenameProblem.all { expect seen.count(name => name == problem.name) >= 3 }
}
