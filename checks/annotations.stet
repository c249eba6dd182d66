// Links each use of an annotation to its declaration, and checks its value.

import ../mistakes { Mistake, quote }
import ../model { Annotation, DefinitionId, Position }
import ../reading/syntax { AnnotationUse, Tree }
import ./scopes { Scopes }
import ./values { Checker }

// The uses that have no mistake, by the position of their names.
pub type Applied = Map<Position, Annotation>

pub fn check(
  tree: Tree,
  scopes: Scopes,
  checker: Checker,
  edit mistakes: List<Mistake>,
) -> Applied {
  proved require identical(checker.declarations, tree.declarations)
  claim mistakes.size >= old mistakes.size
  proved require tree.is_ordered() and scopes.fits(tree)

  var applied = Applied()
  for (scope, group) in groups(tree, scopes) {
    var seen = Map<DefinitionId, Position>()
    for written in group {
      id = definition_of(tree, scopes, scope, written, edit mistakes) else continue
      position = written.path.position

      // A generator that looks for one would silently miss the other.
      first = seen.get_or_insert(id, position)
      if first != position {
        message = "{quote(written.path.written())} is already on this"
        mistakes.push(Mistake { kind: :repeated_annotation, position, message, related: [first] })
      }

      if with_value(checker, id, written, edit mistakes) is some(annotation) {
        applied[position] = annotation
      }
    }
  }

  applied
}

// Lists the annotations on each thing, with the scope that they're written in.
fn groups(tree: Tree, scopes: Scopes) -> List<(Size, [AnnotationUse])> {
  proved require tree.is_ordered() and scopes.fits(tree)
  claim every group in result { scopes.has(group.0) }

  var found = List<(Size, [AnnotationUse])>()
  for source, file in tree.files {
    found.push((scopes.of_source(source), file.preface.annotations))
  }

  for id, declaration in tree.declarations {
    outer = declaration.parent else scopes.of_source(declaration.name.position.source)
    found.push((outer, declaration.preface.annotations))
    for member in declaration.members { found.push((id, member.preface.annotations)) }
  }

  found
}

fn definition_of(
  tree: Tree,
  scopes: Scopes,
  scope: Size,
  written: AnnotationUse,
  edit mistakes: List<Mistake>,
) -> DefinitionId? {
  proved require scopes.has(scope)

  meaning = try scopes.look_up(scope, written.path, edit mistakes)
  if meaning is :definition(id) {
    if tree.declarations[id].has_broken_head { return none }
    if tree.declarations[id].kind is some(:annotation) { return id }
  }

  message = "{quote(written.path.written())} is a type, and not an annotation"
  mistakes.push(Mistake { kind: :misused_name, position: written.path.position, message })
  none
}

fn with_value(
  checker: Checker,
  id: DefinitionId,
  written: AnnotationUse,
  edit mistakes: List<Mistake>,
) -> Annotation? {
  proved require id < checker.declarations.size

  position = written.path.position
  types = checker.member_types[id]
  if types.is_empty() != (written.argument is none) {
    message = "{quote(written.path.written())} {if types.is_empty() { "takes no value" } else { "needs a value in parentheses" }}"
    mistakes.push(Mistake { kind: :bad_value, position, message })
    return none
  }

  argument = written.argument else return Annotation { definition: id, value: none, position }
  Annotation { definition: id, value: try checker.check(argument, id, 0, edit mistakes), position }
}
