// Says what each name means, from the innermost scope outward.

part scopes_proofs

must only panic explicitly

import ../mistakes { Mistake, quote }
import ../model { DefinitionId, Position, Scalar }
import ../text_rules { declares, full_name, is_nearest, namespace_of, words }
import ../reading/syntax { Name, NamePath, Tree }

// A parameter is given by its place among those of the declaration where it's used.
pub type Meaning = scalar(Scalar) | list | map | parameter(Size) | definition(DefinitionId)

// A name is `disputed` once its declaration has been reported. Its uses can't be judged after that.
type Target = namespace(Size) | definition(DefinitionId) | parameter(Size) | disputed

type Entry { target: Target, position: Position }

// `words` is the scope's full name.
type Scope { outer: Size?, names: Map<Text, Entry> = Map(), words: ProofOnly<List<Text>> }

// A declaration's scope has the declaration's index. The outermost scope and the namespaces follow.
pub type Scopes {
  all: List<Scope>,
  outermost: Size,
  of_file: List<Size> = [],
  // Names that aren't reported as unknown, since a syntax mistake may have hidden or moved them.
  excused_names: Set<Text>,
}
  claim @outermost < @all.size and every scope in @of_file { @outermost <= scope < @all.size }
  claim every scope in 0..@all.size {
    if @all[scope].outer is some(outer) { outer < @all.size and @rank(outer) < @rank(scope) }
  }
  claim every scope in @all {
    every _, entry in scope.names {
      match entry.target {
        :definition(id) => id < @outermost
        :namespace(inner) => @outermost < inner < @all.size
        :parameter(_) | :disputed => true
      }
    }
  }

pub fn Scopes.new(tree: Tree, edit mistakes: List<Mistake>) -> Scopes {
  proved require tree.is_ordered()
  claim result.fits(tree) and mistakes.size >= old mistakes.size
  claim if mistakes.is_empty() and tree.is_whole() { result.describes(tree) }

  var scopes = Scopes {
    all: List.filled_by(tree.declarations.size + 1, id => empty_scope(tree, id)),
    outermost: tree.declarations.size,
    excused_names: tree.excused_names,
  }

  // Namespaces come first, so that a clash with one is reported whatever the order of the texts.
  for source, file in tree.files {
    invariant scopes.of_file.size == source and scopes.outermost == tree.declarations.size
    invariant scopes.has_only_namespaces() and scopes.has_words(tree)
    invariant if tree.is_whole() { scopes.is_nested(0) }

    var scope = scopes.outermost
    for at, part in file.namespace {
      invariant if tree.is_whole() {
        scopes.is_nested(0) and scopes.all[scope].words == words(file.namespace)[..at]
      }

      scope = scopes.enter_namespace(scope, part)
    }

    // Nobody knows where this text's names belong, so they clash with nothing.
    if file.has_broken_namespace { scope = scopes.add_scope(scope, "") }
    scopes.of_file.push(scope)
  }

  for id in 0..tree.declarations.size {
    invariant if mistakes.is_empty() and tree.is_whole() {
      scopes.is_nested(id) and scopes.has_parameters(tree, id)
    }

    scopes.add_declaration(tree, id, edit mistakes)
  }

  if tree.files.any(file => file.has_broken_namespace) {
    for declaration in tree.declarations {
      if declaration.parent is none { scopes.excused_names.add(declaration.name.text) }
    }

    for file in tree.files {
      for part in file.namespace { scopes.excused_names.add(part.text) }
    }
  }

  scopes
}

fn empty_scope(_tree: Tree, _id: Size) -> Scope {
  Scope { outer: none, words: proof_only(full_name(_tree, _id)) }
}

fn Scopes.add_declaration(edit self, tree: Tree, id: DefinitionId, edit mistakes: List<Mistake>) {
  proved require tree.is_ordered()
    and id < tree.declarations.size
    and @fits(tree)
    and @has_words(tree)
  claim @fits(tree) and @has_words(tree) and mistakes.size >= old mistakes.size
  claim if mistakes.is_empty()
      and tree.is_whole()
      and (old self).is_nested(id)
      and (old self).has_parameters(tree, id) {
    @is_nested(id + 1) and @has_parameters(tree, id + 1)
  }

  declaration = tree.declarations[id]
  outer = declaration.parent else @of_file[declaration.name.position.source]
  @all[id].outer = outer
  @declare(outer, declaration.name, :definition(id), edit mistakes)
  for index, parameter in declaration.parameters {
    invariant @fits(tree) and @has_words(tree) and mistakes.size >= old mistakes.size
    invariant if mistakes.is_empty()
        and tree.is_whole()
        and (old self).is_nested(id)
        and (old self).has_parameters(tree, id) {
      @is_nested(id + 1)
        and @has_parameters(tree, id)
        and every at in 0..index { @all[id].names.has(declaration.parameters[at].text) }
    }

    @declare(id, parameter, :parameter(index), edit mistakes)
  }
}

// Returns the scope that a source's outermost declarations are in.
pub fn Scopes.of_source(self, source: Size) -> Size {
  proved require @has_source(source)
  claim @has(result)
  claim every tree: Tree {
    if @describes(tree) { @words_of(result) == namespace_of(tree, source) }
  }

  @of_file[source]
}

fn Scopes.add_scope(edit self, outer: Size, _word: Str) -> Size {
  proved require @outermost <= outer < @all.size

  @all.push(Scope { outer, words: proof_only(@all[outer].words + [_word]) })
  @all.size - 1
}

fn Scopes.enter_namespace(edit self, outer: Size, name: Name) -> Size {
  proved require @outermost <= outer < @all.size and @has_only_namespaces()
  claim @outermost < result < @all.size and @has_only_namespaces()
  claim @all.size >= old @all.size
    and every at in 0..old @all.size { @all[at].words == (old @all)[at].words }
  claim if (old self).is_nested(0) {
    @is_nested(0) and @all[result].words == @all[outer].words + [name.text]
  }

  if @all[outer].names.get(name.text)?.target is some(:namespace(scope)) { return scope }
  scope = @add_scope(outer, name.text)
  @all[outer].names[name.text] = Entry { target: :namespace(scope), position: name.position }
  scope
}

fn Scopes.declare(
  edit self,
  scope: Size,
  name: Name,
  target: Target,
  edit mistakes: List<Mistake>,
) {
  proved require scope < @all.size and target is not :namespace(_)
  proved require if target is :definition(id) { id < @outermost }

  position = name.position
  if edit @all[scope].names.get(name.text) is some(first) {
    message = "{quote(name.text)} is already declared in this scope"
    mistakes.push(Mistake { kind: :duplicate_name, position, message, related: [first.position] })
    first.target = :disputed
  } else if built_in(name.text) is not none {
    // If this were allowed, one text could change what `text` means in all the others.
    message = "{quote(name.text)} is the name of a built-in type"
    mistakes.push(Mistake { kind: :duplicate_name, position, message })
    @all[scope].names[name.text] = Entry { target: :disputed, position }
  } else {
    @all[scope].names[name.text] = Entry { target, position }
  }
}

fn built_in(name: Str) -> Meaning? {
  match name {
    "list" => :list
    "map" => :map
    else => :scalar(try Scalar.from_name(name))
  }
}

// Returns what a path means where it's written, or none if it has a mistake or depends on one.
//
// Only the first part is searched for outward, and the rest have to be inside what it finds. So a
// misspelled last part never leads silently to a type of that name further out.
pub fn Scopes.look_up(self, start: Size, path: NamePath, edit mistakes: List<Mistake>) -> Meaning? {
  proved require @has(start)
  claim mistakes.size >= old mistakes.size
  claim every tree: Tree {
    if @fits(tree) {
      match result {
        some(:definition(id)) => id < tree.declarations.size
        some(:parameter(place)) =>
          start < tree.declarations.size and place < tree.declarations[start].parameters.size
        else => true
      }
    }
  }

  claim every tree: Tree {
    if @describes(tree) {
      match result {
        some(:definition(id)) => is_nearest(tree, @words_of(start), path, id)
        some(:parameter(place)) => text_rules.is_own_parameter(tree, start, path, place)
        some(:scalar(scalar)) => words(path.parts) == [scalar.name]
        some(:list) => words(path.parts) == ["list"]
        some(:map) => words(path.parts) == ["map"]
        none => not mistakes.is_empty()
      }
    }
  }

  first = path.parts[0]
  var scope = if path.is_absolute { @outermost } else { @nearest_with(start, first.text) }
  if path.parts.size == 1 and built_in(first.text) is some(meaning) {
    is_disputed = @all[scope].names.get(first.text)?.target is some(:disputed)
    return if is_disputed { none } else { meaning }
  }

  spec base = scope
  var related = List<Position>()
  for index, part in path.parts {
    invariant scope < @all.size and (index > 0 or scope == base)
    invariant if @is_nested(@outermost) {
      @all[scope].words == @all[base].words + words(path.parts)[..index]
    }

    entry = @all[scope].names.get(part.text) else {
      if not @excused_names.has(part.text) { mistakes.push(unknown(path, index, related)) }
      return none
    }

    is_last = index == path.parts.size - 1
    related = [entry.position]
    match entry.target {
      :disputed => return none
      :definition(id) if is_last => return :definition(id)
      :definition(inner) | :namespace(inner) => scope = inner
      :parameter(place) => {
        if not is_last {
          mistakes.push(unknown(path, index + 1, related))
        } else if scope == start and index == 0 {
          return :parameter(place)
        } else {
          message =
            "{quote(path.written())} is a type parameter, which only its own declaration can use"
          mistakes.push(Mistake { kind: :misused_name, position: path.position, message, related })
        }

        return none
      }
    }
  }

  message = "{quote(path.written())} is a namespace"
  mistakes.push(Mistake { kind: :misused_name, position: path.position, message, related })
  none
}

// Says whether the name means something nearer in `start` than it does in the outermost scope.
pub fn Scopes.hides(self, start: Size, name: Str) -> Bool {
  proved require @has(start)

  @nearest_with(start, name) != @outermost
}

// Returns the nearest scope that has the name, or else the outermost one.
fn Scopes.nearest_with(self, start: Size, name: Str) -> Size {
  proved require @has(start)
  claim @has(result)
  claim if @is_nested(@outermost) { @all[result].words.is_prefix_of(@all[start].words) }
  claim every tree: Tree {
    if @describes(tree) {
      every size in @all[result].words.size + 1..=@all[start].words.size {
        not declares(tree, @all[start].words[..size], name)
      }
    }
  }

  var scope = start
  while not @all[scope].names.has(name) and @all[scope].outer is some(outer) {
    decreases @rank(scope)

    // None of the scopes that have been passed declares the name.
    invariant every tree: Tree {
      if @describes(tree) {
        every size in @all[scope].words.size + 1..=@all[start].words.size {
          not declares(tree, @all[start].words[..size], name)
        }
      }
    }

    prove every tree: Tree {
      if @describes(tree) { not declares(tree, @all[scope].words, name) }
    } by {
      lacks_only_undeclared(self, tree, scope, name)
    }

    scope = outer
  }

  scope
}

// Says that the path's part at `index` wasn't found.
fn unknown(path: NamePath, index: Size, take related: List<Position>) -> Mistake {
  proved require index < path.parts.size

  part = path.parts[index]
  message = if index > 0 {
    "{quote(path.parts[index - 1].text)} has nothing named {quote(part.text)}"
  } else if path.is_absolute {
    "the outermost scope has nothing named {quote(part.text)}"
  } else {
    "nothing named {quote(part.text)} is in scope"
  }

  Mistake { kind: :unknown_name, position: part.position, message, related }
}

// Returns the definition with a full name such as "shop.Order.Line", which may have a leading dot.
pub fn Scopes.find(self, full_name: Str) -> DefinitionId? {
  var scope = @outermost
  for part in full_name.trim_prefix(".").split('.') {
    match (try @all[scope].names.get(part)).target {
      :definition(inner) | :namespace(inner) => scope = inner
      :parameter(_) | :disputed => return none
    }
  }

  if scope < @outermost { scope } else { none }
}
