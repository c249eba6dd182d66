// Finds what the endless declarations have to hold.
//
// A type holds an argument of a generic type only if that instance holds its parameter, and doesn't
// just keep it in an optional, say. So an argument is set aside until the instance is seen to.

part of solver

// The node has to hold this type, which is written in its declaration.
type Holding { node: Size, held: read Type }

// A node, and the place of one of its parameters.
type Slot = (Size, Size)

type Search {
  solver: read Solver,
  steps_left: i128,
  // The instance that each node stands for, and the other way around.
  instances: List<Size>,
  nodes: Map<Size, Size>,
  found: Holdings,
  due: List<Holding> = [],
  held_slots: Set<Slot> = Set(),
  set_aside: Map<Slot, List<Holding>> = Map(),
}
  claim @solver.is_ready() and @found.successors.size == @instances.size
  claim every instance in @instances { @solver.has_instance(instance) }
  claim every _, node in @nodes { node < @instances.size }
  claim are_admitted(@due, @instances, @solver)
  claim every _, holdings in @set_aside { are_admitted(holdings, @instances, @solver) }
  claim every method {
    identical(@solver, old @solver)
      and @steps_left <= old @steps_left
      and (old @instances).is_prefix_of(@instances)
  }

spec fn Holding.is_admitted(self, instances: [Size], solver: Solver) -> Bool {
  @node < instances.size and solver.admits(@held, instances[@node])
}

spec fn are_admitted(holdings: [Holding], instances: [Size], solver: Solver) -> Bool {
  every holding in holdings { holding.is_admitted(instances, solver) }
}

// What one search found.
pub data Holdings {
  // The nodes that each node holds.
  successors: List<List<Int>>,
  // Whether any node at all holds something through a list with a length. To learn that of one
  // knot, search from that knot alone.
  has_list_with_length: Bool = false,
}

// The first nodes are the endless declarations. The others are instances of generic types, since
// `Either<A, Z>` holds whatever either of its cases does.
pub fn Solver.holdings(edit self, endless: [DefinitionId]) -> Holdings fails OutOfSteps {
  proved require @is_ready() and every id in endless { id < @declarations.size }
  claim @instances == old @instances
  claim if fails OutOfSteps(stopped) { stopped.id < @declarations.size }
  claim if succeeds { result.successors.size >= endless.size }

  (found, steps_left) = search_from(self, endless)
  @steps_left = steps_left
  found
}

fn search_from(solver: Solver, endless: [DefinitionId]) -> (Holdings, i128) fails OutOfSteps {
  proved require solver.is_ready() and every id in endless { id < solver.declarations.size }
  claim if fails OutOfSteps(stopped) { stopped.id < solver.declarations.size }
  claim if succeeds {
    result.0.successors.size >= endless.size and result.1 <= solver.steps_left
  }

  var search = Search {
    solver,
    steps_left: solver.steps_left,
    instances: endless,
    nodes: Map(),
    found: Holdings { successors: List.filled(endless.size, []) },
  }

  for node, id in endless { search.nodes[id] = node }
  for node in 0..endless.size {
    for holding in waiting_members(solver, node, endless[node]) { search.follow(holding) }
  }

  while search.due.pop() is some(holding) {
    decreases max(search.steps_left, 0)

    search.steps_left -= 1
    search.follow(holding)
  }

  (search.found, search.steps_left)
}

fn waiting_members(solver: Solver, node: Size, instance: Size) -> List<Holding> {
  proved require solver.has_instance(instance)
  claim every holding in result {
    holding.node == node and solver.admits(holding.held, instance)
  }

  var found = List<Holding>()
  for at, member in solver.member_types[solver.instances[instance].id] {
    if solver.instances[instance].members[at] is :waiting and member is some(held) {
      found.push(Holding { node, held })
    }
  }

  found
}

// Takes note of what follows from a node's holding an endless type.
fn Search.follow(edit self, holding: Holding) fails OutOfSteps {
  from holding
  proved require holding.is_admitted(@instances, @solver)
  claim if fails OutOfSteps(stopped) { stopped.id < @solver.declarations.size }
  claim if succeeds { @steps_left >= 0 }

  solver = @solver
  (node, holder) = (holding.node, @instances[holding.node])
  if holding.held is :parameter(place) {
    @held_slots.add((node, place))
    if @set_aside.swap_remove((node, place)) is some(freed) { @due.append(freed) }
  } else if holding.held is :list(item, some(_)) {
    @found.has_list_with_length = true
    @due.push(Holding { node, held: item })
  } else if holding.held is :named(id, arguments)
      and @instance_of(id, arguments, holder) is some(instance)
      and @node_of(instance) is some(target) {
    @found.successors[node].push(target)
    for place, argument in arguments {
      if solver.instances[instance].arguments[place] { continue }
      passed = Holding { node, held: argument }
      if @held_slots.has((target, place)) {
        @due.push(passed)
      } else {
        @set_aside.get_or_insert((target, place), []).push(passed)
      }
    }
  }

  if @steps_left < 0 { fail OutOfSteps { id: solver.instances[holder].id } }
}

// Returns none for a declaration that isn't among those being searched.
fn Search.node_of(edit self, instance: Size) -> Size? {
  proved require @solver.has_instance(instance)
  claim if result is some(node) { node < @instances.size }

  solver = @solver
  if @nodes.get(instance) is some(node) { return node }
  if instance < solver.declarations.size { return none }

  // If a generic type is endless whatever its arguments, that has to be mended first.
  (node, id) = (@instances.size, solver.instances[instance].id)
  @found.successors.push(if @nodes.get(id) is some(own) { [own] } else { [] })
  @instances.push(instance)
  @nodes[instance] = node
  @due.append(waiting_members(solver, node, instance))
  cost = 1 + solver.member_types[id].size
  @steps_left -= cost
  node
}

// Returns the instance that a type stands for in `holder`. The solver has made each one that's in a
// waiting member.
fn Search.instance_of(edit self, id: DefinitionId, arguments: [Type], holder: Size) -> Size? {
  proved require @solver.admits(:named(id, arguments), holder)
  claim if result is some(instance) {
    @solver.has_instance(instance) and @solver.instances[instance].arguments.size == arguments.size
  }

  known = arguments.map(argument => @is_finite(argument, holder))
  @steps_left -= known.size
  copy @solver.instances_of[id].get(known)
}

fn Search.is_finite(edit self, held: Type, holder: Size) -> Bool {
  proved require @solver.admits(held, holder)

  match held {
    :scalar(_) | :list(_, none) | :map(_, _) | :optional(_) => true
    :list(item, some(_)) => @is_finite(item, holder)
    :parameter(place) => @solver.instances[holder].arguments[place]
    :named(id, arguments) =>
      @instance_of(id, arguments, holder) is some(instance) and @solver.is_finite(instance)
  }
}
