// What the proofs know about a Checker and its Bindings, and why checking a value ends.

part of values

pub spec fn outline(declaration: Declaration, types: [Type?]) -> Outline {
  Outline {
    kind: declaration.kind,
    types,
    has_default: declaration.members.map(member => member.default is not none),
  }
}

pub spec fn outlines(declarations: [Declaration], member_types: [List<Type?>]) -> [Outline] {
  range_list(0, min(declarations.size, member_types.size))
    .map(id => outline(declarations[id], member_types[id]))
}

pub spec fn Checker.outlines(self) -> [Outline] { outlines(@declarations, @member_types) }

// No declaration has a mistake that would keep a value from being judged.
pub spec fn Checker.can_judge(self) -> Bool {
  every id, declaration in @declarations {
    declaration.is_whole()
      and has_distinct_names(declaration.members)
      and every at, member in declaration.members {
        (member.type_name is none) == (@member_types[id][at] is none)
          and (member.type_name?.is_optional == true)
            == (@member_types[id][at] is some(:optional(_)))
      }
  }
}

spec fn indexes_members(indexes: Map<Str, Named>, required: [Size], members: [Member]) -> Bool {
  (every _, entry in indexes {
    entry.index < members.size and if entry.is_declared_twice { not has_distinct_names(members) }
  })
    and (every index in required { index < members.size })
    and if has_distinct_names(members) {
      every index, member in members {
        required.has(index) or not member.is_required() or member.has_doubtful_name
      }
    }
}

spec fn Checker.are_fields(self, id: Size, keys: Keys) -> Bool {
  every index, _ in keys.given { index < @declarations[id].members.size }
}

// Each field that's been kept of a record's value was named by a key, and is only kept once.
spec fn Checker.are_kept_so_far(self, id: Size, keys: Keys, fields: [(Size, Value)]) -> Bool {
  keys.unknown_count >= 0
    and @are_fields(id, keys)
    and (every field in fields {
      keys.given.has(field.0) and is_indexed(field.1, member_counts(@declarations))
    })
    and every i in 0..fields.size {
      every j in 0..i { fields[j].0 != fields[i].0 }
    }
}

// Each key has given a field, whose value suits its type.
spec fn Checker.are_good_so_far(
  self,
  id: Size,
  bindings: Bindings,
  keys: Keys,
  fields: [(Size, Value)],
) -> Bool {
  keys.unknown_count == 0
    and (every index, _ in keys.given {
      any field in fields { field.0 == index }
    })
    and every field in fields {
      @member_types[id][field.0] is some(held)
        and suits(field.1, substituted(held, bindings.meant()), @outlines())
    }
}

pub spec fn member_counts(declarations: [Declaration]) -> [Int] {
  declarations.map(declaration => declaration.members.size)
}

// Every record in the value has an entry in `counts`, and gives only fields below that count.
pub spec fn is_indexed(value: Value, counts: [Int]) -> Bool {
  match value {
    :record(id, given) => id < counts.size
      and every field in given { field.0 < counts[id] and is_indexed(field.1, counts) }
    :list(items) => every item in items { is_indexed(item, counts) }
    :map(pairs) => every pair in pairs { is_indexed(pair.1, counts) }
    :case(_, _, some(payload)) => is_indexed(payload, counts)
    :case(_, _, none) | :absent | :bool(_) | :integer(_) | :float(_) | :text(_) | :bytes(_) => true
  }
}

// The arguments, with those of the outer bindings put in.
spec fn Bindings.meant(self) -> [Type] {
  outer = @outer else return []
  @arguments.map(argument => substituted(argument, outer.meant()))
}

spec fn Bindings.are_linked(self, known: [Head]) -> Bool {
  outer = @outer else return true
  @arguments.size == @count
    and outer.are_linked(known)
    and every argument in @arguments { is_linked(argument, known, outer.count) }
}

spec fn Checker.admits(self, wanted: Type, bindings: Bindings) -> Bool {
  bindings.are_linked(heads(@declarations))
    and is_linked(wanted, heads(@declarations), bindings.count)
}

spec fn Checker.admits_members(self, id: Size, bindings: Bindings) -> Bool {
  id < @declarations.size
    and bindings.are_linked(heads(@declarations))
    and bindings.count == @declarations[id].parameters.size
}

proof fn no_arguments_change_nothing(held: Type) {
  claim substituted(held, []) == held

  match held {
    :scalar(_) | :parameter(_) => {}
    :list(inner, _) | :optional(inner) => no_arguments_change_nothing(inner)
    :map(key, item) => {
      no_arguments_change_nothing(key)
      no_arguments_change_nothing(item)
    }
    :named(_, own) => {
      prove every each in own { substituted(each, []) == each } by {
        no_arguments_change_nothing(each)
      }
    }
  }
}

spec fn Bindings.depth(self) -> Int {
  claim result >= 0

  if @outer is some(outer) { 1 + outer.depth() } else { 0 }
}

spec fn optional_depth(held: Type) -> Int {
  claim result >= 0

  if held is :optional(inner) { 1 + optional_depth(inner) } else { 0 }
}

spec fn weight(literal: Literal) -> Int {
  claim result >= 0

  match literal.form {
    :word(_) | :number(_) | :quoted(_) | :case(_, none) | :malformed => 0
    :case(_, some(payload)) => 1 + weight(payload)
    :brackets(items) => 1 + items.sum(item => weight(item))
    :braces(entries) => 1 + entries.sum(entry => weight(entry.0) + weight(entry.1))
  }
}
