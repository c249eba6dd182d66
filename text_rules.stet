// Says when the model is what the texts say. Only claims use this.
//
// A name's meaning is given in terms of full names, with no tables of scopes. A full name is a list
// of words, such as ["shop", "Order", "Line"].

import ./model { Annotation, Definition, Position, Type }
import ./reading/syntax {
  AnnotationUse, Declaration, Member, Name, NamePath, Preface, Tree, TypeName,
}
import ./rules

pub spec fn words(names: [Name]) -> [Str] { names.map(name => name.text) }

pub spec fn namespace_of(tree: Tree, source: Size) -> [Str] {
  if source < tree.files.size { words(tree.files[source].namespace) } else { [] }
}

// The full name of the namespace or the declaration that a declaration is in.
pub spec fn outer_name(tree: Tree, id: Size) -> [Str] {
  decreases id

  if id >= tree.declarations.size { return [] }
  declaration = tree.declarations[id]
  if declaration.parent is some(parent) and parent < id {
    outer_name(tree, parent) + [tree.declarations[parent].name.text]
  } else {
    namespace_of(tree, declaration.name.position.source)
  }
}

pub spec fn full_name(tree: Tree, id: Size) -> [Str] {
  if id < tree.declarations.size {
    outer_name(tree, id) + [tree.declarations[id].name.text]
  } else {
    []
  }
}

pub spec fn has_unique_names(tree: Tree) -> Bool {
  every id in 0..tree.declarations.size {
    every other in 0..id { full_name(tree, other) != full_name(tree, id) }
  }
}

// Says whether `scope` has a namespace, a declaration or a type parameter called `word`.
pub spec fn declares(tree: Tree, scope: [Str], word: Str) -> Bool {
  (any source in 0..tree.files.size { (scope + [word]).is_prefix_of(namespace_of(tree, source)) })
    or any id, declaration in tree.declarations {
      full_name(tree, id) == scope + [word]
        or (full_name(tree, id) == scope
          and any name in declaration.parameters { name.text == word })
    }
}

// The definition's full name is the path after some of the words of `scope`, where the path is
// written, and nothing nearer is called by the path's first word.
pub spec fn is_nearest(tree: Tree, scope: [Str], path: NamePath, id: Size) -> Bool {
  kept = full_name(tree, id).size - path.parts.size
  0 <= kept <= scope.size
    and full_name(tree, id) == scope[..kept] + words(path.parts)
    and if path.is_absolute {
      kept == 0
    } else {
      every size in kept + 1..=scope.size { not declares(tree, scope[..size], path.parts[0].text) }
    }
}

pub spec fn is_own_parameter(tree: Tree, owner: Size, path: NamePath, place: Size) -> Bool {
  owner < tree.declarations.size
    and place < tree.declarations[owner].parameters.size
    and not path.is_absolute
    and path.parts.size == 1
    and path.parts[0].text == tree.declarations[owner].parameters[place].text
}

// A list has the length that's written, or none if none is. No other type is written with one.
spec fn has_its_length(written: TypeName, bare: Type) -> Bool {
  if bare is :list(_, some(length)) {
    written.length is some(given) and given.value is some(number) and number == length
  } else {
    written.length is none
  }
}

// `linked` is the type that's written in the declaration `owner`, part for part.
pub spec fn means(tree: Tree, owner: Size, written: TypeName, linked: Type) -> Bool {
  (path, given) = (written.path, written.arguments)
  bare = if linked is :optional(inner) { inner } else { linked }
  written.is_optional == (linked is :optional(_)) and has_its_length(written, bare) and match bare {
    :optional(_) => false
    :scalar(scalar) => words(path.parts) == [scalar.name] and given.size == 0
    :parameter(place) => is_own_parameter(tree, owner, path, place) and given.size == 0
    :list(item, _) =>
      words(path.parts) == ["list"] and given.size == 1 and means(tree, owner, given[0], item)
    :map(key, item) => words(path.parts) == ["map"]
      and given.size == 2
      and means(tree, owner, given[0], key)
      and means(tree, owner, given[1], item)
    :named(id, arguments) => is_nearest(tree, full_name(tree, owner), path, id)
      and given.size == arguments.size
      and every at, argument in given { means(tree, owner, argument, arguments[at]) }
  }
}

// Each member of the declaration has the type that's written for it, or none if none is.
pub spec fn are_member_types(tree: Tree, id: Size, types: [Type?]) -> Bool {
  id < tree.declarations.size
    and types.size == tree.declarations[id].members.size
    and every at, member in tree.declarations[id].members {
      if member.type_name is some(written) {
        types[at] is some(linked) and means(tree, id, written, linked)
      } else {
        types[at] is none
      }
    }
}

pub spec fn is_annotation(
  tree: Tree,
  scope: [Str],
  written: AnnotationUse,
  kept: Annotation,
) -> Bool {
  is_nearest(tree, scope, written.path, kept.definition) and kept.position == written.path.position
}

// They're the annotations that are written, in that order.
pub spec fn are_annotations(
  tree: Tree,
  scope: [Str],
  written: Preface,
  kept: [Annotation],
) -> Bool {
  kept.size == written.annotations.size and every at, annotation in kept {
    is_annotation(tree, scope, written.annotations[at], annotation)
  }
}

// The definition and each of its members have the annotations that are written on them.
pub spec fn has_its_annotations(tree: Tree, id: Size, definition: Definition) -> Bool {
  tree.declarations.get(id) is some(written)
    and are_annotations(tree, outer_name(tree, id), written.preface, definition.annotations)
    and every at, kept in rules.annotations_in(definition.body) {
      at < written.members.size
        and are_annotations(tree, full_name(tree, id), written.members[at].preface, kept)
    }
}

spec fn is_member(written: Member, number: Int, name: Str, position: Position) -> Bool {
  written.number?.value == number
    and written.name.text == name
    and written.name.position == position
}

// The definition has the names, numbers and positions that are written.
pub spec fn is_as_written(written: Declaration, definition: Definition) -> Bool {
  members = written.members
  written.kind == rules.kind_of(definition.body)
    and definition.name == written.name.text
    and definition.position == written.name.position
    and definition.parent == written.parent
    and definition.parameters == words(written.parameters)
    and definition.reserved == written.reserved
    and definition.reserved_names == words(written.reserved_names)
    and match definition.body {
      :record(fields) => fields.size == members.size and every at, field in fields {
        is_member(members[at], field.number, field.name, field.position)
          and (field.default is none) == (members[at].default is none)
      }
      :enum(cases) | :variant(cases) => cases.size == members.size and every at, case in cases {
        is_member(members[at], case.number, case.name, case.position)
      }
      :annotation(_) => true
    }
}
