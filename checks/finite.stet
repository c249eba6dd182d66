// Refuses the types that can have no finite value.
//
// A type that's only endless because it holds such a type isn't a mistake of its own. So this
// reports the innermost *knot* of types that hold each other, supposes that it's mended, and goes
// on.

import graph
import ../mistakes { Mistake, quote }
import ../model { DefinitionId, Position, Type }
import ../reading/syntax { Declaration }
import ./solver { Solver }

pub fn check(
  declarations: [Declaration],
  member_types: [List<Type?>],
  max_steps: Size,
  edit mistakes: List<Mistake>,
) {
  claim mistakes.size >= old mistakes.size

  for declaration in declarations {
    if declaration.kind is some(:enum | :variant)
        and declaration.members.is_empty()
        and not declaration.has_gaps {
      message = "{quote(declaration.name.text)} has no cases, so it has no value"
      mistakes.push(Mistake {
        kind: :no_finite_value,
        position: declaration.name.position,
        message,
      })
    }
  }

  var solved = Solver.new(declarations, member_types, max_steps)
  report_knots(declarations, edit solved, edit mistakes) catch stopped {
    name = declarations[stopped.id].name
    message = "finding whether {quote(name.text)} has a finite value takes more than max_steps, which is {max_steps}"
    mistakes.push(Mistake { kind: :too_complex, position: name.position, message })
  }
}

fn report_knots(declarations: [Declaration], edit solved: Solver, edit mistakes: List<Mistake>) {
  solved.solve()

  // A group only depends on the groups after it.
  ids: List<DefinitionId> = List.filled_by(declarations.size, id => id)
  all_endless = ids.filter(id => not solved.is_finite(id))
  var groups = split_into_knots(declarations, edit solved, all_endless).reversed()
  while groups.pop() is some(group) {
    endless = group.filter(id => not solved.is_finite(id))
    if endless.is_empty() { continue }

    // What was mended since may have loosened the knot. A large one can shed a type at a time, so
    // splitting it again has to count.
    parts = split_into_knots(declarations, edit solved, endless)
    if parts.size != 1 {
      for id in endless { solved.count_members(id) }
      groups.append(parts.reversed())
      continue
    }

    mistakes.push(knot_mistake(declarations, solved, endless.sorted()))
    for id in endless { solved.assume_finite(id) }
    solved.solve()
  }
}

// Each knot comes after those that it depends on. The search goes through the instances of generic
// types, since `Either<A, Z>` depends on whatever would mend either of its cases.
fn split_into_knots(
  declarations: [Declaration],
  edit solved: Solver,
  endless: [DefinitionId],
) -> List<List<DefinitionId>> {
  var instances = copy endless, nodes = Map<Size, Int>(), holds = graph.Graph.new()
  for node, id in endless { nodes[id] = node }
  while instances.get(holds.node_count) is some(instance) {
    for cause in solved.causes(instance) {
      if cause >= declarations.size and not nodes.has(cause) {
        nodes[cause] = instances.size
        instances.push(cause)
      }

      if nodes.get(cause) is some(node) { holds.add(node) }
    }

    holds.end_node()
  }

  var knots = holds.strongly_connected_components()
    .to_lists()
    .map(component => component.filter_map(node => copy try endless.get(node)))
  knots.retain(knot => not knot.is_empty())
  knots
}

fn knot_mistake(declarations: [Declaration], solved: Solver, knot: [DefinitionId]) -> Mistake {
  var related = List<Position>()
  for id in knot {
    for index, member in declarations[id].members {
      if solved.is_waiting(id, index) { related.push(member.name.position) }
    }
  }

  name = declarations[knot[0]].name
  reason = match knot.size {
    1 => "each has to hold another"
    2 => "it and {quote(declarations[knot[1]].name.text)} have to hold each other"
    else => "it and {knot.size - 1} other types have to hold each other"
  }

  message =
    "{quote(name.text)} has no finite value, since {reason}, with no list or optional between"
  Mistake { kind: :no_finite_value, position: name.position, message, related }
}
