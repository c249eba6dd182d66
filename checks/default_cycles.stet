// Refuses a default that holds itself.
//
// A record's value takes the default of each field that it leaves out. So in
// `record Node { 1 next: Node? = {}; }` the type is fine, but the default never ends.
//
// An edge from each value to each field that it leaves out would take quadratic memory. So each
// record's fields are the leaves of a binary tree, and an edge to an inner node stands for an edge
// to each field below it. In a tree of n leaves, node k has the children 2k and 2k + 1, field i is
// node n + i, and node 0 is unused.

must only panic explicitly

import graph
import ../mistakes { Mistake, quote }
import ../model { Value }
import ../reading/syntax { Declaration, Name }
import ./values { are_indexed, is_indexed }

// Says where each declaration's tree is among the nodes of the graph.
type Span { start: Size, leaves: Size }

spec fn leaf_counts(spans: [Span]) -> [Int] { spans.map(span => span.leaves) }

pub fn check(declarations: [Declaration], defaults: [List<Value?>], edit mistakes: List<Mistake>) {
  proved require defaults.size == declarations.size and every id, declaration in declarations {
    are_indexed(defaults[id], declaration.members, declarations)
  }

  claim mistakes.size >= old mistakes.size

  var spans = List<Span>(), start: Size = 0
  for done, row in defaults {
    invariant spans.size == done and every id, span in spans {
      span.leaves == defaults[id].size
        and span.start + 2 * span.leaves == if id + 1 < done { spans[id + 1].start } else { start }
        and span.start + 2 * span.leaves <= start
    }

    invariant if done > 0 { spans[0].start == 0 } else { start == 0 }

    spans.push(Span { start, leaves: row.size })
    start = Size.of(start + 2 * row.size) else panic("all the members fit in memory")
  }

  prove leaf_counts(spans) == values.member_counts(declarations)
  var needs = graph.Graph.new()
  for id, span in spans {
    invariant needs.node_count == if id < spans.size { spans[id].start } else { start }

    for node in 0..span.leaves {
      if node > 0 {
        needs.add_all([span.start + 2 * node, span.start + 2 * node + 1])
      }

      needs.end_node()
    }

    for default in defaults[id] {
      if default is some(value) { add_needs(edit needs, spans, value) }
      needs.end_node()
    }
  }

  cycles = needs.cycles()
  var fields_on = Map<Int, List<Name>>()
  for id, span in spans {
    invariant every _, names in fields_on { names.size > 0 }

    for index, member in declarations[id].members {
      invariant every _, names in fields_on { names.size > 0 }

      cycle = cycles[span.start + span.leaves + index] else continue
      fields_on.get_or_insert(cycle, []).push(member.name)
    }
  }

  for _, names in fields_on {
    mistakes.push(Mistake {
      kind: :endless_default,
      position: names[0].position,
      message: "the default of {quote(names[0].text)} never ends, since the fields that it leaves out lead back to it",
      related: names[1..].map(name => name.position),
    })
  }
}

// Adds edges to the fields that any record in the value leaves out.
fn add_needs(edit needs: graph.Graph, spans: [Span], value: Value) {
  proved require is_indexed(value, leaf_counts(spans))
  claim needs.node_count == old needs.node_count

  match value {
    :record(id, given) => {
      var next: Size = 0
      for (index, inner) in given {
        add_fields(edit needs, spans[id], next, index)
        add_needs(edit needs, spans, inner)
        next = index + 1
      }

      add_fields(edit needs, spans[id], next, spans[id].leaves)
    }
    :list(items) => for item in items { add_needs(edit needs, spans, item) }
    :map(pairs) => for (_, item) in pairs { add_needs(edit needs, spans, item) }
    :case(_, _, some(payload)) => add_needs(edit needs, spans, payload)
    :case(_, _, none) | :absent | :bool(_) | :integer(_) | :float(_) | :text(_) | :bytes(_) => {}
  }
}

// Adds edges that reach just the fields in first..end.
fn add_fields(edit needs: graph.Graph, span: Span, first: Size, end: Size) {
  var low = span.leaves + first, high = span.leaves + end
  while low < high {
    if low % 2 == 1 { needs.add(span.start + low) }
    if high % 2 == 1 { needs.add(span.start + high - 1) }
    low = (low + 1) / 2
    high /= 2
  }
}
