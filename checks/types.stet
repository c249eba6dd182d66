// Links each type that's written to its definition.

must only panic explicitly

import ../mistakes { Mistake, quote }
import ../model { DefinitionId, Length, Type, Position, max_length }
import ../text_rules { means }
import ../reading/syntax { Declaration, Tree, TypeName }
import ../rules { Head, are_linked, is_linked }
import ./scopes { Meaning, Scopes }

// The type of each member of each declaration. It's none if the member has no type, or if its type
// has a mistake or depends on one.
pub type MemberTypes = List<List<Type?>>

pub spec fn head(declaration: Declaration) -> Head {
  Head { kind: declaration.kind, parameter_count: declaration.parameters.size }
}

pub spec fn heads(declarations: [Declaration]) -> [Head] {
  declarations.map(declaration => head(declaration))
}

// There's an entry for each member, and each type is linked to what the declarations have.
pub spec fn fit(declarations: [Declaration], member_types: [List<Type?>]) -> Bool {
  member_types.size == declarations.size and every id, declaration in declarations {
    member_types[id].size == declaration.members.size
      and are_linked(member_types[id], heads(declarations), declaration.parameters.size)
  }
}

pub fn link_members(tree: Tree, scopes: Scopes, edit mistakes: List<Mistake>) -> MemberTypes {
  proved require scopes.fits(tree)
  claim fit(tree.declarations, result) and mistakes.size >= old mistakes.size
  claim if scopes.describes(tree) and mistakes.is_empty() {
    every id in 0..result.size { text_rules.are_member_types(tree, id, result[id]) }
  }

  var all = MemberTypes()
  for id in 0..tree.declarations.size { all.push(link_members_of(tree, scopes, id, edit mistakes)) }

  all
}

fn link_members_of(
  tree: Tree,
  scopes: Scopes,
  id: DefinitionId,
  edit mistakes: List<Mistake>,
) -> List<Type?> {
  proved require scopes.fits(tree) and id < tree.declarations.size
  claim result.size == tree.declarations[id].members.size and mistakes.size >= old mistakes.size
  claim are_linked(result, heads(tree.declarations), tree.declarations[id].parameters.size)
  claim if scopes.describes(tree) and mistakes.is_empty() {
    text_rules.are_member_types(tree, id, result)
  }

  tree.declarations[id].members.map(
    member => link(tree, scopes, id, try member.type_name, edit mistakes)
  )
}

fn link(
  tree: Tree,
  scopes: Scopes,
  owner: DefinitionId,
  written: TypeName,
  edit mistakes: List<Mistake>,
) -> Type? {
  proved require scopes.fits(tree) and owner < tree.declarations.size
  claim mistakes.size >= old mistakes.size
  claim if result is some(linked) {
    is_linked(linked, heads(tree.declarations), tree.declarations[owner].parameters.size)
  }

  claim if scopes.describes(tree) and mistakes.is_empty() {
    result is some(linked) and means(tree, owner, written, linked)
  }

  declarations = tree.declarations

  // The arguments are checked even if the name is wrong, since their mistakes don't depend on it.
  var arguments = List<Type?>()
  for done, argument in written.arguments {
    invariant arguments.size == done
    invariant if scopes.describes(tree) and mistakes.is_empty() {
      every at in 0..done {
        arguments[at] is some(linked) and means(tree, owner, written.arguments[at], linked)
      }
    }

    arguments.push(link(tree, scopes, owner, argument, edit mistakes))
  }

  var found = scopes.look_up(owner, written.path, edit mistakes)
  if found is some(:definition(id)) and declarations[id].kind is some(:annotation) {
    message = "{quote(written.path.written())} is an annotation, and not a type"
    related: List<Position> = [declarations[id].name.position]
    mistakes.push(Mistake {
      kind: :misused_name,
      position: written.path.position,
      message,
      related,
    })

    found = none
  }

  length = length_of(written, found, edit mistakes)
  has_bad_length = written.length is not none and length is none
  meaning = try found
  wanted = try parameter_count(declarations, meaning)
  if arguments.size != wanted {
    // The number may stand where the missing argument should, as in `map<text, 3>`.
    if has_bad_length and arguments.size + 1 == wanted { return none }
    message = "{quote(written.path.written())} takes {wanted.with_noun("type argument", "type arguments")}, but was given {arguments.size}"
    mistakes.push(Mistake { kind: :type_arguments, position: written.path.position, message })
    return none
  }

  linked: Type = match meaning {
    :scalar(scalar) => :scalar(scalar)
    :parameter(place) => :parameter(place)
    :list => :list(try arguments[0], length)
    :map => {
      key = try arguments[0]
      if not can_be_key(declarations, key) {
        message = "a map's key has to be a bool, an integer, text, bytes or an enum"
        mistakes.push(Mistake {
          kind: :map_key,
          position: written.arguments[0].path.position,
          message,
        })

        return none
      }

      :map(key, try arguments[1])
    }
    :definition(id) => {
      var known = List<Type>()
      spec linked_arguments = arguments
      for done, argument in take arguments {
        invariant known.size == done and every at in 0..done { linked_arguments[at] == known[at] }

        known.push(try argument)
      }

      :named(id, known)
    }
  }

  if has_bad_length { return none }
  if written.is_optional { :optional(linked) } else { linked }
}

// Returns none if no length is written, or if it has a mistake. A name with no meaning may have
// been meant as `list`.
fn length_of(written: TypeName, meaning: Meaning?, edit mistakes: List<Mistake>) -> Length? {
  given = try written.length
  message = if meaning is not none | some(:list) {
    "{quote(written.path.written())} takes no length, and only a list does"
  } else if given.value is some(number) and 1 <= number <= max_length {
    return Int(number)
  } else {
    "a list's length has to be a whole number from 1 to {max_length}"
  }

  mistakes.push(Mistake { kind: :type_arguments, position: given.position, message })
  none
}

// Returns none if a syntax mistake hides the answer.
fn parameter_count(declarations: [Declaration], meaning: Meaning) -> Size? {
  proved require if meaning is :definition(id) { id < declarations.size }

  match meaning {
    :scalar(_) | :parameter(_) => 0
    :list => 1
    :map => 2
    :definition(id) if declarations[id].has_broken_head => none
    :definition(id) => declarations[id].parameters.size
  }
}

// Generated code has to compare keys, and languages disagree about how floats and records compare.
// A parameter could turn out to be either.
fn can_be_key(declarations: [Declaration], key: Type) -> Bool {
  proved require if key is :named(id, _) { id < declarations.size }

  match key {
    :scalar(scalar) => scalar is not :f32 | :f64
    :named(id, _) => declarations[id].kind is some(:enum)
    :list(_, _) | :map(_, _) | :optional(_) | :parameter(_) => false
  }
}
