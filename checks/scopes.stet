// Says what each name means, from the innermost scope outward.

import ../mistakes { Mistake, quote }
import ../model { DefinitionId, Position, Scalar }
import ../reading/syntax { Declaration, Name, NamePath, Tree }

// A parameter is given by its place among those of the declaration where it's used.
pub type Meaning = scalar(Scalar) | list | map | parameter(Size) | definition(DefinitionId)

// A name is `disputed` once its declaration has been reported. Its uses can't be judged after that.
type Target = namespace(Size) | definition(DefinitionId) | parameter(Size) | disputed

type Entry { target: Target, position: Position }
type Scope { outer: Size?, names: Map<Text, Entry> = Map() }

// A declaration's scope has the declaration's index. The outermost scope and the namespaces follow.
pub type Scopes {
  all: List<Scope>,
  outermost: Size,
  of_file: List<Size> = [],
  // Names that aren't reported as unknown, since a syntax mistake may have hidden or moved them.
  lost_names: Set<Text>,
}

spec fn exists(target: Target, scope: Int, declarations: [Declaration]) -> Bool {
  match target {
    :definition(id) => id < declarations.size
    :parameter(place) => scope < declarations.size and place < declarations[scope].parameters.size
    :namespace(_) | :disputed => true
  }
}

// Every name stands for something that the declarations have.
pub spec fn Scopes.fits(self, declarations: [Declaration]) -> Bool {
  every scope in 0..@all.size {
    every _, entry in @all[scope].names { exists(entry.target, scope, declarations) }
  }
}

pub fn Scopes.new(tree: Tree, edit mistakes: List<Mistake>) -> Scopes {
  claim result.fits(tree.declarations)

  var scopes = Scopes {
    all: List.filled(tree.declarations.size + 1, Scope { outer: none }),
    outermost: tree.declarations.size,
    lost_names: tree.lost_names,
  }

  // Namespaces come first, so that a clash with one is reported whatever the order of the texts.
  for file in tree.files {
    var scope = scopes.outermost
    for part in file.namespace { scope = scopes.enter_namespace(scope, part) }

    // Nobody knows where this text's names belong, so they clash with nothing.
    if file.has_broken_namespace { scope = scopes.add_scope(scope) }
    scopes.of_file.push(scope)
  }

  has_broken_namespace = tree.files.any(file => file.has_broken_namespace)
  for id, declaration in tree.declarations {
    invariant scopes.fits(tree.declarations)

    outer = declaration.parent else scopes.of_file[declaration.name.position.source]
    scopes.all[id].outer = outer
    scopes.declare(outer, declaration.name, :definition(id), edit mistakes)
    for index, parameter in declaration.parameters {
      scopes.declare(id, parameter, :parameter(index), edit mistakes)
    }

    if has_broken_namespace and declaration.parent is none {
      scopes.lost_names.add(declaration.name.text)
    }
  }

  if has_broken_namespace {
    for file in tree.files {
      for part in file.namespace { scopes.lost_names.add(part.text) }
    }
  }

  scopes
}

// Returns the scope that a source's outermost declarations are in.
pub fn Scopes.of_source(self, source: Size) -> Size { @of_file[source] }

fn Scopes.add_scope(edit self, outer: Size) -> Size {
  @all.push(Scope { outer })
  @all.size - 1
}

fn Scopes.enter_namespace(edit self, outer: Size, name: Name) -> Size {
  if @all[outer].names.get(name.text)?.target is some(:namespace(scope)) { return scope }
  scope = @add_scope(outer)
  @all[outer].names[name.text] = Entry { target: :namespace(scope), position: name.position }
  scope
}

fn Scopes.declare(
  edit self,
  scope: Size,
  name: Name,
  target: Target,
  edit mistakes: List<Mistake>,
) {
  position = name.position
  if edit @all[scope].names.get(name.text) is some(first) {
    message = "{quote(name.text)} is already declared in this scope"
    mistakes.push(Mistake { kind: :duplicate_name, position, message, related: [first.position] })
    first.target = :disputed
  } else if built_in(name.text) is not none {
    // If this were allowed, one text could change what `text` means in all the others.
    message = "{quote(name.text)} is the name of a built-in type"
    mistakes.push(Mistake { kind: :duplicate_name, position, message })
    @all[scope].names[name.text] = Entry { target: :disputed, position }
  } else {
    @all[scope].names[name.text] = Entry { target, position }
  }
}

fn built_in(name: Str) -> Meaning? {
  match name {
    "list" => :list
    "map" => :map
    else => :scalar(try Scalar.from_name(name))
  }
}

// Returns what a path means where it's written, or none if it has a mistake or depends on one.
//
// Only the first part is searched for outward, and the rest have to be inside what it finds. So a
// misspelled last part never leads silently to a type of that name further out.
pub fn Scopes.look_up(self, start: Size, path: NamePath, edit mistakes: List<Mistake>) -> Meaning? {
  claim every declarations: List<Declaration> {
    if @fits(declarations) {
      match result {
        some(:definition(id)) => id < declarations.size
        some(:parameter(place)) =>
          start < declarations.size and place < declarations[start].parameters.size
        else => true
      }
    }
  }

  first = path.parts[0]
  var scope = if path.is_absolute { @outermost } else { @nearest_with(start, first.text) }
  if path.parts.size == 1 and built_in(first.text) is some(meaning) {
    is_disputed = @all[scope].names.get(first.text)?.target is some(:disputed)
    return if is_disputed { none } else { meaning }
  }

  var related = List<Position>()
  for index, part in path.parts {
    entry = @all[scope].names.get(part.text) else {
      if not @lost_names.has(part.text) { mistakes.push(unknown(path, index, related)) }
      return none
    }

    is_last = index == path.parts.size - 1
    related = [entry.position]
    match entry.target {
      :disputed => return none
      :definition(id) if is_last => return :definition(id)
      :definition(inner) | :namespace(inner) => scope = inner
      :parameter(place) => {
        if not is_last {
          mistakes.push(unknown(path, index + 1, related))
        } else if scope == start and index == 0 {
          return :parameter(place)
        } else {
          message =
            "{quote(path.written())} is a type parameter, which only its own declaration can use"
          mistakes.push(Mistake { kind: :misused_name, position: path.position, message, related })
        }

        return none
      }
    }
  }

  message = "{quote(path.written())} is a namespace"
  mistakes.push(Mistake { kind: :misused_name, position: path.position, message, related })
  none
}

// Returns the nearest scope that has the name, or else the outermost one.
fn Scopes.nearest_with(self, start: Size, name: Str) -> Size {
  var scope = start
  while not @all[scope].names.has(name) and @all[scope].outer is some(outer) { scope = outer }
  scope
}

// Says that the path's part at `index` wasn't found.
fn unknown(path: NamePath, index: Size, take related: List<Position>) -> Mistake {
  part = path.parts[index]
  message = if index > 0 {
    "{quote(path.parts[index - 1].text)} has nothing named {quote(part.text)}"
  } else if path.is_absolute {
    "the outermost scope has nothing named {quote(part.text)}"
  } else {
    "nothing named {quote(part.text)} is in scope"
  }

  Mistake { kind: :unknown_name, position: part.position, message, related }
}

// Returns the definition with a full name such as "shop.Order.Line".
pub fn Scopes.find(self, full_name: Str) -> DefinitionId? {
  var scope = @outermost
  for part in full_name.split('.') {
    match (try @all[scope].names.get(part)).target {
      :definition(inner) | :namespace(inner) => scope = inner
      :parameter(_) | :disputed => return none
    }
  }

  if scope < @outermost { scope } else { none }
}
