// Links each type that's written to its definition.

import ../mistakes { Mistake, quote }
import ../model { DefinitionId, Position, Type }
import ../reading/syntax { Declaration, Tree, TypeName }
import ../rules { are_linked, is_linked }
import ./scopes { Meaning, Scopes }

// The type of each member of each declaration. It's none if the member has no type, or if its type
// has a mistake or depends on one.
pub type MemberTypes = List<List<Type?>>

pub spec fn arity(declaration: Declaration) -> Int? {
  if declaration.kind is some(:annotation) { none } else { declaration.parameters.size }
}

pub spec fn arities(declarations: [Declaration]) -> [Int?] {
  declarations.map(declaration => arity(declaration))
}

pub fn link_members(tree: Tree, scopes: Scopes, edit mistakes: List<Mistake>) -> MemberTypes {
  proved require scopes.fits(tree.declarations)
  claim result.size == tree.declarations.size
  claim every id in 0..result.size {
    are_linked(result[id], arities(tree.declarations), tree.declarations[id].parameters.size)
  }

  var all = MemberTypes()
  for id, declaration in tree.declarations {
    all.push(
      declaration.members.map(
        member => link(tree.declarations, scopes, id, try member.type_name, edit mistakes)
      )
    )
  }

  all
}

fn link(
  declarations: [Declaration],
  scopes: Scopes,
  owner: DefinitionId,
  written: TypeName,
  edit mistakes: List<Mistake>,
) -> Type? {
  proved require scopes.fits(declarations) and owner < declarations.size
  claim if result is some(linked) {
    is_linked(linked, arities(declarations), declarations[owner].parameters.size)
  }

  // The arguments are checked even if the name is wrong, since their mistakes don't depend on it.
  var arguments = List<Type?>()
  for argument in written.arguments {
    arguments.push(link(declarations, scopes, owner, argument, edit mistakes))
  }

  meaning = try scopes.look_up(owner, written.path, edit mistakes)
  if meaning is :definition(id) and declarations[id].kind is some(:annotation) {
    message = "{quote(written.path.written())} is an annotation, and not a type"
    related: List<Position> = [declarations[id].name.position]
    mistakes.push(Mistake {
      kind: :misused_name,
      position: written.path.position,
      message,
      related,
    })

    return none
  }

  wanted = try parameter_count(declarations, meaning)
  if arguments.size != wanted {
    message = "{quote(written.path.written())} takes {wanted.with_noun("type argument", "type arguments")}, but was given {arguments.size}"
    mistakes.push(Mistake { kind: :type_arguments, position: written.path.position, message })
    return none
  }

  linked: Type = match meaning {
    :scalar(scalar) => :scalar(scalar)
    :parameter(place) => :parameter(place)
    :list => :list(try arguments[0])
    :map => {
      key = try arguments[0]
      if not can_be_key(declarations, key) {
        message = "a map's key has to be a bool, an integer, text, bytes or an enum"
        mistakes.push(Mistake {
          kind: :map_key,
          position: written.arguments[0].path.position,
          message,
        })

        return none
      }

      :map(key, try arguments[1])
    }
    :definition(id) => {
      var known = List<Type>()
      for argument in take arguments { known.push(try argument) }
      :named(id, known)
    }
  }

  if written.is_optional { :optional(linked) } else { linked }
}

// Returns none if a syntax mistake hides the answer.
fn parameter_count(declarations: [Declaration], meaning: Meaning) -> Size? {
  match meaning {
    :scalar(_) | :parameter(_) => 0
    :list => 1
    :map => 2
    :definition(id) if declarations[id].has_broken_head => none
    :definition(id) => declarations[id].parameters.size
  }
}

// Generated code has to compare keys, and languages disagree about how floats and records compare.
// A parameter could turn out to be either.
fn can_be_key(declarations: [Declaration], key: Type) -> Bool {
  match key {
    :scalar(scalar) => scalar is not :f32 | :f64
    :named(id, _) => declarations[id].kind is some(:enum)
    :list(_) | :map(_, _) | :optional(_) | :parameter(_) => false
  }
}
