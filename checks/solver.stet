// Works out which declarations have a finite value.
//
// A record has one if all of its fields do, and a variant if any of its cases does. A map, an
// optional and a list with no length always do, since they can be empty. A list with a length has
// one if its item does. For a generic type the answer depends only on which of its arguments have
// one, so each such combination that's used is solved as an *instance*. Everything starts as
// endless, and becomes finite once its members show that it is.

part holdings, solver_proofs

must only panic explicitly

import ../finite_rules { Depth, has_value, member_has_value, type_has_value }
import ../model { DefinitionId, Type }
import ../reading/syntax { Declaration }
import ../rules { is_linked }
import ../value_rules { Outline }
import ./types { fit, heads }
import ./values

// Names the declaration that was being worked on.
pub data OutOfSteps { id: DefinitionId }

type MemberState = queued | waiting | finite
type Task { instance: Size, member: Size }

type Instance {
  id: DefinitionId,
  arguments: List<Bool>,
  members: List<MemberState>,
  // How many more members have to be finite for it to be.
  missing: Int,
  waiting: List<Task> = [],
}

// The instance at a declaration's own index is the one whose arguments are all finite.
pub type Solver {
  pub readonly declarations: [Declaration],
  pub readonly member_types: [List<Type?>],
  instances: List<Instance> = [],
  instances_of: List<Map<List<Bool>, Size>>,
  is_assumed: List<Bool>,
  // Each declaration and member that has been reported, and so counts as finite.
  mended: Set<(DefinitionId, Size)> = Set(),
  queue: Deque<Task> = Deque(),
  // It's an i128 so that no proof has to bound how far below 0 one member can take it.
  pub readonly steps_left: i128,
  // Whatever is known to be finite has a value that's no deeper than this.
  depth: ProofOnly<Depth> = proof_only(Depth { levels: 1 }),
}
  claim fit(@declarations, @member_types)
    and @instances_of.size == @declarations.size
    and @is_assumed.size == @declarations.size
  claim @has_good_indexes()
  claim @depth.levels >= 1
    and if @assumes_nothing() {
      every instance in @instances { is_justified(instance, @outlines(), @depth.levels) }
    }
  claim every method {
    identical(@declarations, old @declarations)
      and @member_types == old @member_types
      and @steps_left <= old @steps_left
      and @instances.size >= old @instances.size
  }
  claim every method { @is_assumed == old @is_assumed }
  claim every method except [assume_mended] { @mended == old @mended }
  claim every method {
    every at, was in old @instances {
      @instances[at].id == was.id and @instances[at].arguments == was.arguments
    }
  }

pub fn Solver.new(
  declarations: [Declaration],
  member_types: [List<Type?>],
  max_steps: Size,
) -> Solver {
  proved require fit(declarations, member_types)
  claim result.is_ready()
    and identical(result.declarations, declarations)
    and result.member_types == member_types
  claim if every declaration in declarations { can_be_judged(declaration) } {
    result.assumes_nothing()
  }

  var solver = Solver {
    declarations,
    member_types,
    instances_of: List.filled(declarations.size, Map()),
    is_assumed: declarations.map(is_beyond_judging),
    steps_left: max_steps,
  }

  for id, declaration in declarations {
    invariant solver.instances.size == id and solver.has_own_instances(id)

    _ = solver.add_instance(id, List.filled(declaration.parameters.size, true))
  }

  solver
}

// A lost case may have been the finite one. A declaration with no cases is a mistake of its own.
fn is_beyond_judging(declaration: Declaration) -> Bool {
  declaration.has_broken_head
    or (declaration.kind is some(:enum | :variant)
      and (declaration.has_gaps or declaration.members.is_empty()))
}

fn Solver.add_instance(edit self, id: DefinitionId, take arguments: List<Bool>) -> Size {
  proved require id < @declarations.size and arguments.size == @declarations[id].parameters.size
  claim result == old @instances.size
    and @instances.size == result + 1
    and @instances[..result] == old @instances
  claim @instances[result].id == id and @instances[result].arguments == arguments

  instance = @instances.size
  count = @member_types[id].size
  missing = if @is_assumed[id] {
    0
  } else if @declarations[id].kind is some(:record | :annotation) {
    count
  } else {
    1
  }

  @instances_of[id][arguments] = instance
  @instances.push(Instance { id, arguments, members: List.filled(count, :queued), missing })
  for member in 0..count { @queue.push_back(Task { instance, member }) }
  instance
}

pub fn Solver.solve(edit self) fails OutOfSteps {
  claim if fails OutOfSteps(stopped) { stopped.id < @declarations.size }
  claim terminates

  while @queue.pop_front() is some(task) {
    decreases (max(@steps_left, 0), @progress().count(missing => missing > 0), @queue.size)

    id = @instances[task.instance].id
    if @instances[task.instance].missing == 0
        or @instances[task.instance].members[task.member] is :finite {
      continue
    }

    member_types = @member_types

    // A member with no type is a case with no payload, or has a mistake of its own, as a
    // mended one does.
    if member_types[id][task.member] is some(member_type)
        and not @mended.has((id, task.member))
        and not @evaluate(member_type, task) {
      @set_waiting(task)
    } else {
      @set_finite(task)
    }

    if @steps_left < 0 { fail OutOfSteps { id } }
  }
}

fn Solver.set_waiting(edit self, task: Task) {
  proved require @is_open(task)
  claim @progress() == (old self).progress()

  @instances[task.instance].members[task.member] = :waiting
}

fn Solver.set_finite(edit self, task: Task) {
  proved require @is_open(task)
  proved require if @assumes_nothing() { @has_value_at(task, @depth.levels) }
  claim @progress()
    == (old self).progress().with_item_at(task.instance, (old self).progress()[task.instance] - 1)
  claim @queue.size == old @queue.size or @instances[task.instance].missing == 0

  proof if @assumes_nothing() { can_go_deeper(self, task) }
  @depth = proof_only(Depth { levels: @depth.levels + 1 })
  @instances[task.instance].members[task.member] = :finite
  @instances[task.instance].missing -= 1
  if @instances[task.instance].missing == 0 { @wake_those_waiting(task.instance) }
}

// Says whether a type is known to be finite yet. If not, the task is queued again when that
// changes.
fn Solver.evaluate(edit self, member_type: Type, task: Task) -> Bool {
  proved require @has_task(task) and @admits(member_type, task.instance)
  claim @depth == old @depth
  claim every at, was in old @instances {
    @instances[at].missing == was.missing and @instances[at].members == was.members
  }

  claim @steps_left < old @steps_left
    or (@instances.size == old @instances.size and @queue.size == old @queue.size)
  claim if result and @assumes_nothing() {
    type_has_value(member_type, @instances[task.instance].arguments, @outlines(), @depth.levels)
  }

  match member_type {
    :scalar(_) | :list(_, none) | :map(_, _) | :optional(_) => true
    :list(item, some(_)) => @evaluate(item, task)
    :parameter(place) => @instances[task.instance].arguments[place]
    :named(id, arguments) => {
      known = arguments.map(argument => @evaluate(argument, task))
      @steps_left -= known.size
      instance = @instances_of[id].get(known) else {
        cost = 1 + @member_types[id].size
        @steps_left -= cost

        // This ends the solving, and one member mustn't go on adding instances until then.
        if @steps_left < 0 { return false }
        @add_instance(id, known)
      }

      if @instances[instance].missing == 0 { return true }
      @instances[instance].waiting.push(task)
      false
    }
  }
}

fn Solver.wake_those_waiting(edit self, instance: Size) {
  proved require instance < @instances.size
  claim @progress() == (old self).progress()

  for task in replace(edit @instances[instance].waiting, []) { @wake(task) }
}

fn Solver.wake(edit self, task: Task) {
  proved require @has_task(task)
  claim @progress() == (old self).progress()

  edit state = @instances[task.instance].members[task.member]
  if state is :waiting {
    state = :queued
    @queue.push_back(task)
  }
}

// Treats the members that keep a declaration endless as mended, whatever its arguments. Its other
// members may still hold an endless argument. Call `solve` to see what follows.
pub fn Solver.assume_mended(edit self, id: DefinitionId) {
  proved require @is_ready() and id < @declarations.size

  instances = @instances_of[id].values()
  for member in 0..@member_types[id].size {
    if not @is_waiting(id, member) { continue }
    @mended.add((id, member))
    for instance in instances { @wake(Task { instance, member }) }
  }
}

// Says whether a declaration has a finite value, given that its arguments do.
pub fn Solver.is_finite(self, id: DefinitionId) -> Bool {
  proved require @has_instance(id)

  @instances[id].missing == 0
}

// Takes a step for a declaration and for each of its members.
pub fn Solver.count_members(edit self, id: DefinitionId) fails OutOfSteps {
  proved require id < @declarations.size

  cost = 1 + @member_types[id].size
  @steps_left -= cost
  if @steps_left < 0 { fail OutOfSteps { id } }
}

// Says whether a member is one of those that keep an endless declaration from being finite.
pub fn Solver.is_waiting(self, id: DefinitionId, member: Size) -> Bool {
  proved require @is_ready() and id < @declarations.size and member < @declarations[id].members.size

  @instances[id].members[member] is :waiting
}
