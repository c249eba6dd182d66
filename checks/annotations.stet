// Links each use of an annotation to its declaration, and checks its value.

must only panic explicitly

import ../mistakes { Mistake, quote }
import ../model { Annotation, DefinitionId, Position }
import ../text_rules
import ../reading/syntax { AnnotationUse, Preface, Tree }
import ../value_rules
import ./scopes { Scopes }
import ./values { Checker }

// The uses that have no mistake, on each file's namespace and on each declaration.
pub data Applied { files: List<List<Annotation>>, declarations: List<OnDeclaration> }
pub data OnDeclaration { own: List<Annotation>, members: List<List<Annotation>> }

spec fn are_of(tree: Tree, scopes: Scopes, checker: Checker) -> Bool {
  tree.is_ordered() and scopes.fits(tree) and identical(checker.declarations, tree.declarations)
}

// They're the annotations that are written in `scope`, and each has a value of its type.
pub spec fn are_kept(
  kept: [Annotation],
  written: Preface,
  scope: [Str],
  tree: Tree,
  checker: Checker,
) -> Bool {
  text_rules.are_annotations(tree, scope, written, kept)
    and value_rules.are_well_applied(kept, checker.outlines())
}

pub spec fn OnDeclaration.is_kept(self, id: DefinitionId, tree: Tree, checker: Checker) -> Bool {
  tree.declarations.get(id) is some(written)
    and are_kept(@own, written.preface, text_rules.outer_name(tree, id), tree, checker)
    and @members.size == written.members.size
    and every at, member in written.members {
      are_kept(@members[at], member.preface, text_rules.full_name(tree, id), tree, checker)
    }
}

pub fn check(
  tree: Tree,
  scopes: Scopes,
  checker: Checker,
  edit mistakes: List<Mistake>,
) -> Applied {
  proved require are_of(tree, scopes, checker)
  claim mistakes.size >= old mistakes.size
  claim result.files.size == tree.files.size and result.declarations.size == tree.declarations.size
  claim if scopes.describes(tree) and checker.can_judge() and mistakes.is_empty() {
    (every source, file in tree.files {
      are_kept(
        result.files[source],
        file.preface,
        text_rules.namespace_of(tree, source),
        tree,
        checker,
      )
    }) and every id, applied in result.declarations { applied.is_kept(id, tree, checker) }
  }

  Applied {
    files: List.filled_by(tree.files.size, source => {
      check_all(
        tree,
        scopes,
        checker,
        scopes.of_source(source),
        tree.files[source].preface,
        edit mistakes,
      )
    }),
    declarations: List.filled_by(
      tree.declarations.size,
      id => on_declaration(tree, scopes, checker, id, edit mistakes),
    ),
  }
}

fn on_declaration(
  tree: Tree,
  scopes: Scopes,
  checker: Checker,
  id: DefinitionId,
  edit mistakes: List<Mistake>,
) -> OnDeclaration {
  proved require are_of(tree, scopes, checker) and id < tree.declarations.size
  claim mistakes.size >= old mistakes.size
  claim if scopes.describes(tree) and checker.can_judge() and mistakes.is_empty() {
    result.is_kept(id, tree, checker)
  }

  declaration = tree.declarations[id]
  outer = declaration.parent else scopes.of_source(declaration.name.position.source)
  prove if scopes.describes(tree) {
    scopes.words_of(outer) == text_rules.outer_name(tree, id)
      and scopes.words_of(id) == text_rules.full_name(tree, id)
  }

  own = check_all(tree, scopes, checker, outer, declaration.preface, edit mistakes)
  var members = List<List<Annotation>>()
  for done, member in declaration.members {
    invariant members.size == done
    invariant if scopes.describes(tree) and checker.can_judge() and mistakes.is_empty() {
      are_kept(own, declaration.preface, text_rules.outer_name(tree, id), tree, checker)
        and every at in 0..done {
          are_kept(
            members[at],
            declaration.members[at].preface,
            text_rules.full_name(tree, id),
            tree,
            checker,
          )
        }
    }

    members.push(check_all(tree, scopes, checker, id, member.preface, edit mistakes))
  }

  OnDeclaration { own, members }
}

// Checks the annotations on one thing, which are written in `scope`.
fn check_all(
  tree: Tree,
  scopes: Scopes,
  checker: Checker,
  scope: Size,
  preface: Preface,
  edit mistakes: List<Mistake>,
) -> List<Annotation> {
  spec can_judge = scopes.describes(tree) and checker.can_judge() and preface.is_whole()

  proved require are_of(tree, scopes, checker) and scopes.has(scope)
  claim mistakes.size >= old mistakes.size
  claim if can_judge and mistakes.is_empty() {
    are_kept(result, preface, scopes.words_of(scope), tree, checker)
  }

  var kept = List<Annotation>(), seen = Map<DefinitionId, Position>()
  for done, written in preface.annotations {
    invariant every annotation in kept { seen.has(annotation.definition) }
    invariant if can_judge and mistakes.is_empty() {
      kept.size == done
        and value_rules.are_well_applied(kept, checker.outlines())
        and every at in 0..done {
          text_rules.is_annotation(tree, scopes.words_of(scope), preface.annotations[at], kept[at])
        }
    }

    id = definition_of(tree, scopes, scope, written, edit mistakes) else continue
    position = written.path.position

    // A generator that looks for one would silently miss the other.
    if seen.get(id) is some(first) {
      message = "{quote(written.path.written())} is already on this"
      mistakes.push(Mistake { kind: :repeated_annotation, position, message, related: [first] })
    } else {
      seen[id] = position
    }

    if with_value(checker, id, written, edit mistakes) is some(annotation) { kept.push(annotation) }
  }

  kept
}

fn definition_of(
  tree: Tree,
  scopes: Scopes,
  scope: Size,
  written: AnnotationUse,
  edit mistakes: List<Mistake>,
) -> DefinitionId? {
  proved require scopes.fits(tree) and scopes.has(scope)

  meaning = try scopes.look_up(scope, written.path, edit mistakes)
  if meaning is :definition(id) {
    if tree.declarations[id].has_broken_head { return none }
    if tree.declarations[id].kind is some(:annotation) { return id }
  }

  message = "{quote(written.path.written())} is a type, and not an annotation"
  mistakes.push(Mistake { kind: :misused_name, position: written.path.position, message })
  none
}

fn with_value(
  checker: Checker,
  id: DefinitionId,
  written: AnnotationUse,
  edit mistakes: List<Mistake>,
) -> Annotation? {
  proved require id < checker.declarations.size

  position = written.path.position
  types = checker.member_types[id]
  if types.is_empty() != (written.argument is none) {
    message = "{quote(written.path.written())} {if types.is_empty() { "takes no value" } else { "needs a value in parentheses" }}"
    mistakes.push(Mistake { kind: :bad_value, position, message })
    return none
  }

  argument = written.argument else return Annotation { definition: id, value: none, position }
  Annotation { definition: id, value: try checker.check(argument, id, 0, edit mistakes), position }
}
