// Refuses the types that can have no finite value.
//
// A type that's only endless because it holds such a type isn't a mistake of its own. So this
// reports the innermost *knot* of types that hold each other, supposes that it's mended, and goes
// on.

must only panic explicitly

import graph
import ../finite_rules
import ../mistakes { Mistake, quote }
import ../model { DefinitionId, Position, Type }
import ../reading/syntax { Declaration }
import ./solver { Holdings, OutOfSteps, Solver }
import ./types { fit, heads }
import ./values

pub fn check(
  declarations: [Declaration],
  member_types: [List<Type?>],
  max_steps: Size,
  edit mistakes: List<Mistake>,
) {
  proved require fit(declarations, member_types)
  claim terminates
  claim mistakes.size >= old mistakes.size
  claim if mistakes.is_empty() and every declaration in declarations { declaration.is_whole() } {
    finite_rules.are_finite(values.outlines(declarations, member_types), heads(declarations))
  }

  for done, declaration in declarations {
    invariant if mistakes.is_empty() {
      every earlier in declarations[..done] {
        not earlier.is_whole() or solver.can_be_judged(earlier)
      }
    }

    if declaration.kind is some(:enum | :variant)
        and declaration.members.is_empty()
        and not declaration.has_gaps {
      message = "{quote(declaration.name.text)} has no cases, so it has no value"
      mistakes.push(Mistake {
        kind: :no_finite_value,
        position: declaration.name.position,
        message,
      })
    }
  }

  var solved = Solver.new(declarations, member_types, max_steps)
  report_knots(edit solved, edit mistakes) catch stopped {
    name = declarations[stopped.id].name
    message = "finding whether {quote(name.text)} has a finite value takes more than max_steps, which is {max_steps}"
    mistakes.push(Mistake { kind: :too_complex, position: name.position, message })
  }
}

spec fn is_group(ids: [DefinitionId], solved: Solver) -> Bool {
  ids.size > 0 and every id in ids { id < solved.declarations.size }
}

spec fn are_endless(ids: [DefinitionId], solved: Solver) -> Bool {
  every id in ids { solved.progress().get(id) != 0 }
}

fn endless_among(solved: Solver, ids: [DefinitionId]) -> List<DefinitionId> {
  proved require solved.is_ready() and every id in ids { id < solved.declarations.size }
  claim are_endless(result, solved) and (result.is_empty() or is_group(result, solved))
  claim if result.is_empty() {
    every id in ids { solved.progress()[id] == 0 }
  }

  var endless = List<DefinitionId>()
  for id in ids {
    if not solved.is_finite(id) { endless.push(id) }
  }

  endless
}

fn report_knots(edit solved: Solver, edit mistakes: List<Mistake>) fails OutOfSteps {
  proved require solved.is_ready()
  claim mistakes.size >= old mistakes.size
  claim if fails OutOfSteps(stopped) { stopped.id < old solved.declarations.size }
  claim if succeeds and mistakes.is_empty() and (old solved).assumes_nothing() {
    finite_rules.are_finite((old solved).outlines(), heads(old solved.declarations))
  }

  solved.solve()
  ids: List<DefinitionId> = List.filled_by(solved.declarations.size, id => id)
  all_endless = endless_among(solved, ids)
  if all_endless.is_empty() {
    proof if solved.assumes_nothing() { solver.all_are_finite(solved) }
    return
  }

  // A group only depends on the groups after it.
  var groups = split_into_knots(all_endless, solved.holdings(all_endless)).reversed()
  while groups.pop() is some(group) {
    decreases (max(solved.steps_left, 0), groups.size)
    invariant every each in groups { is_group(each, solved) }
    invariant if mistakes.is_empty() {
      groups.size > 0 and every each in groups { are_endless(each, solved) }
    }

    endless = endless_among(solved, group)
    if endless.is_empty() { continue }

    // What was mended since may have loosened the knot. A large one can shed a type at a time, so
    // splitting it again has to count.
    holdings = solved.holdings(endless)
    parts = split_into_knots(endless, holdings)
    if parts.size > 1 {
      spec unsplit = solved
      for done, id in endless {
        invariant solved.is_ready() and solved.progress() == unsplit.progress()
        invariant solved.steps_left <= unsplit.steps_left - done
          and (done == 0 or solved.steps_left >= 0)

        solved.count_members(id)
      }

      groups.append(parts.reversed())
      continue
    }

    // The group is a single knot, so all that the search found is about that knot.
    mistakes.push(knot_mistake(solved, endless.sorted(), holdings))
    for id in endless { solved.assume_mended(id) }

    solved.solve()
  }
}

// Each knot comes after those that it depends on. `holdings` is from a search of these
// declarations.
fn split_into_knots(endless: [DefinitionId], holdings: Holdings) -> List<List<DefinitionId>> {
  proved require 0 < endless.size <= holdings.successors.size
  claim result.size > 0 and every knot in result {
    knot.size > 0 and every id in knot { endless.has(id) }
  }

  components = graph.Graph.of_lists(holdings.successors).strongly_connected_components()
  var knots = List.filled(components.count, List<DefinitionId>())
  for node, id in endless {
    invariant every knot in knots {
      every each in knot { endless.has(each) }
    }

    invariant node == 0 or knots[components.labels[0]].size > 0

    knots[components.labels[node]].push(id)
  }

  knots.retain(knot => not knot.is_empty())
  knots
}

// `holdings` has to be from a search of this knot alone, or another's list could be blamed.
fn knot_mistake(solved: Solver, knot: [DefinitionId], holdings: Holdings) -> Mistake {
  proved require solved.is_ready() and is_group(knot, solved)

  declarations = solved.declarations
  var related = List<Position>()
  for id in knot {
    for index, member in declarations[id].members {
      if solved.is_waiting(id, index) { related.push(member.name.position) }
    }
  }

  name = declarations[knot[0]].name
  reason = match knot.size {
    1 => "each has to hold another"
    2 => "it and {quote(declarations[knot[1]].name.text)} have to hold each other"
    else => "it and {knot.size - 1} other types have to hold each other"
  }

  hint = if holdings.has_list_with_length {
    "and a list with a length can't be empty"
  } else {
    "with no list or optional between"
  }

  message = "{quote(name.text)} has no finite value, since {reason}, {hint}"
  Mistake { kind: :no_finite_value, position: name.position, message, related }
}
