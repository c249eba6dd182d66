// Works out which declarations have a finite value.
//
// A record has one if all of its fields do, and a variant if any of its cases does. A list, a map
// and an optional always do, since they can be empty. For a generic type the answer depends only on
// which of its arguments have one, so each such combination that's used is solved as an *instance*.
// Everything starts as endless, and becomes finite once its members show that it is.

import ../model { DefinitionId, Type }
import ../reading/syntax { Declaration }

// Names the declaration that was being worked on.
pub data OutOfSteps { id: DefinitionId }

type MemberState = queued | waiting | finite
type Task { instance: Size, member: Size }

type Instance {
  id: DefinitionId,
  arguments: List<Bool>,
  members: List<MemberState>,
  // How many more members have to be finite for it to be.
  missing: Int,
  waiting: List<Task> = [],
}

// The instance at a declaration's own index is the one whose arguments are all finite.
pub type Solver {
  declarations: [Declaration],
  member_types: [List<Type?>],
  instances: List<Instance> = [],
  instances_of: List<Map<List<Bool>, Size>>,
  is_assumed: List<Bool>,
  queue: Deque<Task> = Deque(),
  steps_left: Int,
}

pub fn Solver.new(
  declarations: [Declaration],
  member_types: [List<Type?>],
  max_steps: Size,
) -> Solver {
  var solver = Solver {
    declarations,
    member_types,
    instances_of: List.filled(declarations.size, Map()),
    is_assumed: declarations.map(is_beyond_judging),
    steps_left: max_steps,
  }

  for id, declaration in declarations {
    _ = solver.add_instance(id, List.filled(declaration.parameters.size, true))
  }

  solver
}

// A lost case may have been the finite one. A declaration with no cases is a mistake of its own.
fn is_beyond_judging(declaration: Declaration) -> Bool {
  declaration.has_broken_head
    or (declaration.kind is not some(:record)
      and (declaration.has_gaps or declaration.members.is_empty()))
}

fn Solver.add_instance(edit self, id: DefinitionId, take arguments: List<Bool>) -> Size {
  instance = @instances.size
  count = @member_types[id].size
  missing = if @is_assumed[id] {
    0
  } else if @declarations[id].kind is some(:record) {
    count
  } else {
    1
  }

  @instances_of[id][arguments] = instance
  @instances.push(Instance { id, arguments, members: List.filled(count, :queued), missing })
  for member in 0..count { @queue.push_back(Task { instance, member }) }
  instance
}

pub fn Solver.solve(edit self) fails OutOfSteps {
  while @queue.pop_front() is some(task) {
    if @instances[task.instance].missing == 0 { continue }
    id = @instances[task.instance].id
    member_types = @member_types

    // A member with no type is a case with no payload, or has a mistake of its own.
    if member_types[id][task.member] is some(member_type) and not @evaluate(member_type, task) {
      @instances[task.instance].members[task.member] = :waiting
    } else {
      @instances[task.instance].members[task.member] = :finite
      @instances[task.instance].missing -= 1
      if @instances[task.instance].missing == 0 { @wake_those_waiting(task.instance) }
    }

    if @steps_left < 0 { fail OutOfSteps { id } }
  }
}

// Says whether a type is known to be finite yet. If not, the task is queued again when that
// changes.
fn Solver.evaluate(edit self, member_type: Type, task: Task) -> Bool {
  match member_type {
    :scalar(_) | :list(_) | :map(_, _) | :optional(_) => true
    :parameter(place) => @instances[task.instance].arguments[place]
    :named(id, arguments) => {
      known = arguments.map(argument => @evaluate(argument, task))
      @steps_left -= known.size
      instance = @instances_of[id].get(known) else {
        @steps_left -= 1 + @member_types[id].size

        // This ends the solving, and one member mustn't go on adding instances until then.
        if @steps_left < 0 { return false }
        @add_instance(id, known)
      }

      if @instances[instance].missing == 0 { return true }
      @instances[instance].waiting.push(task)
      false
    }
  }
}

fn Solver.wake_those_waiting(edit self, instance: Size) {
  for task in replace(edit @instances[instance].waiting, []) {
    edit state = @instances[task.instance].members[task.member]
    if state is :waiting {
      state = :queued
      @queue.push_back(task)
    }
  }
}

// Treats a declaration as mended, whatever its arguments. Call `solve` to see what follows.
pub fn Solver.assume_finite(edit self, id: DefinitionId) {
  @is_assumed[id] = true
  for instance in @instances_of[id].values() {
    @instances[instance].missing = 0
    @wake_those_waiting(instance)
  }
}

// Says whether a declaration has a finite value, given that its arguments do.
pub fn Solver.is_finite(self, id: DefinitionId) -> Bool { @instances[id].missing == 0 }

// Takes a step for a declaration and for each of its members.
pub fn Solver.count_members(edit self, id: DefinitionId) fails OutOfSteps {
  @steps_left -= 1 + @member_types[id].size
  if @steps_left < 0 { fail OutOfSteps { id } }
}

// Says whether a member is one of those that keep an endless declaration from being finite.
pub fn Solver.is_waiting(self, id: DefinitionId, member: Size) -> Bool {
  @instances[id].members[member] is :waiting
}

// Lists the endless instances that, if they were mended, might make an endless one finite.
pub fn Solver.causes(edit self, instance: Size) -> List<Size> fails OutOfSteps {
  id = @instances[instance].id
  var causes = List<Size>()
  if instance != id {
    @count_members(id)
    if not @is_finite(id) { causes.push(id) }
  }

  member_types = @member_types
  for member in member_types[id] {
    if member is some(member_type) { _ = @add_causes(member_type, instance, edit causes) }
  }

  if @steps_left < 0 { fail OutOfSteps { id } }
  causes
}

// Returns whether the type is finite in the instance, and adds nothing if it is.
fn Solver.add_causes(
  edit self,
  member_type: Type,
  instance: Size,
  edit causes: List<Size>,
) -> Bool {
  match member_type {
    :scalar(_) | :list(_) | :map(_, _) | :optional(_) => true
    :parameter(place) => @instances[instance].arguments[place]
    :named(id, arguments) => {
      before = causes.size
      known = arguments.map(argument => @add_causes(argument, instance, edit causes))
      @steps_left -= known.size

      // An instance is only missing if its member was found finite without it.
      if @instances_of[id].get(known) is some(held) and @instances[held].missing > 0 {
        causes.push(held)
        return false
      }

      causes.truncate(before)
      true
    }
  }
}
