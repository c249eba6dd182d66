// What the proofs know about a Solver.

part of solver

pub spec fn can_be_judged(declaration: Declaration) -> Bool {
  declaration.is_whole()
    and (declaration.members.size > 0 or declaration.kind is not some(:enum | :variant))
}

pub spec fn Solver.assumes_nothing(self) -> Bool { not @is_assumed.has(true) and @mended.size == 0 }

pub spec fn Solver.outlines(self) -> [Outline] { values.outlines(@declarations, @member_types) }

pub spec fn Solver.is_ready(self) -> Bool { @has_own_instances(@declarations.size) }

pub spec fn Solver.has_instance(self, instance: Size) -> Bool { instance < @instances.size }

pub spec fn Solver.progress(self) -> [Int] { @instances.map(each => each.missing) }

spec fn Solver.has_own_instances(self, count: Int) -> Bool {
  count <= @instances.size and every id in 0..count {
    @instances[id].id == id and every argument in @instances[id].arguments { argument }
  }
}

spec fn Solver.has_task(self, task: Task) -> Bool {
  task.instance < @instances.size and task.member < @instances[task.instance].members.size
}

spec fn Solver.is_open(self, task: Task) -> Bool {
  @has_task(task)
    and @instances[task.instance].missing > 0
    and @instances[task.instance].members[task.member] is not :finite
}

spec fn Solver.admits(self, held: Type, instance: Size) -> Bool {
  instance < @instances.size
    and is_linked(held, heads(@declarations), @instances[instance].arguments.size)
}

spec fn Solver.has_good_indexes(self) -> Bool {
  (every instance in @instances {
    instance.id < @declarations.size
      and instance.arguments.size == @declarations[instance.id].parameters.size
      and instance.members.size == @declarations[instance.id].members.size
      and instance.missing >= 0
      and every task in instance.waiting { @has_task(task) }
  })
    and (every task in @queue { @has_task(task) })
    and every id, table in @instances_of {
      every arguments, at in table {
        at < @instances.size and @instances[at].id == id and @instances[at].arguments == arguments
      }
    }
}

// What the instance says is finite does have a value, and it's right about how much is missing.
spec fn is_justified(instance: Instance, known: [Outline], levels: Int) -> Bool {
  known.get(instance.id) is some(outline)
    and outline.types.size == instance.members.size
    and (instance.missing > 0 or has_value(instance.id, instance.arguments, known, levels))
    and (every at, state in instance.members {
      state is not :finite or member_has_value(outline.types[at], instance.arguments, known, levels)
    })
    and if outline.kind is some(:record | :annotation) {
      instance.missing == instance.members.count(state => state is not :finite)
    }
}

spec fn Solver.has_value_at(self, task: Task, levels: Int) -> Bool {
  @instances.get(task.instance) is some(instance)
    and @member_types[instance.id].get(task.member) is some(member)
    and member_has_value(member, instance.arguments, @outlines(), levels)
}

proof fn can_go_deeper(solver: Solver, task: Task) {
  spec levels = solver.depth.levels

  require solver.assumes_nothing(), solver.has_value_at(task, levels)

  claim solver.has_value_at(task, levels + 1)
  claim every instance in solver.instances { is_justified(instance, solver.outlines(), levels + 1) }

  given = solver.instances[task.instance].arguments
  if solver.member_types[solver.instances[task.instance].id][task.member] is some(held) {
    finite_rules.type_keeps_value(held, given, solver.outlines(), levels)
  }
}

pub proof fn all_are_finite(solver: Solver) {
  require solver.is_ready(), solver.assumes_nothing()
  require every id in 0..solver.declarations.size { solver.progress()[id] == 0 }
  claim finite_rules.are_finite(solver.outlines(), heads(solver.declarations))
}
