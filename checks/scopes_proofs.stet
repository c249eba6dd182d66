// Says how the scopes stand for the tree's full names, for the proofs.

part of scopes

// A scope's outer scopes have lower ranks.
spec fn Scopes.rank(self, scope: Size) -> Int {
  if scope < @outermost { @all.size + scope } else { scope }
}

pub spec fn Scopes.has(self, scope: Size) -> Bool { scope < @all.size }

pub spec fn Scopes.has_source(self, source: Size) -> Bool { source < @of_file.size }

pub spec fn Scopes.words_of(self, scope: Size) -> [Str] {
  if scope < @all.size { @all[scope].words } else { [] }
}

// Every name stands for something that the tree has.
pub spec fn Scopes.fits(self, tree: Tree) -> Bool {
  @outermost == tree.declarations.size
    and @of_file.size == tree.files.size
    and every scope in 0..@all.size {
      every word, entry in @all[scope].names {
        if entry.target is :parameter(place) {
          scope < tree.declarations.size
            and place < tree.declarations[scope].parameters.size
            and tree.declarations[scope].parameters[place].text == word
        }
      }
    }
}

// The scopes have all of the tree's names, and none is disputed or lost.
pub spec fn Scopes.describes(self, tree: Tree) -> Bool {
  tree.is_whole()
    and @fits(tree)
    and @has_words(tree)
    and @is_nested(@outermost)
    and @has_parameters(tree, @outermost)
    and @excused_names.size == 0
}

spec fn Scopes.has_only_namespaces(self) -> Bool {
  every scope in @all {
    every _, entry in scope.names { entry.target is :namespace(_) }
  }
}

spec fn Scopes.has_words(self, tree: Tree) -> Bool {
  (every id in 0..=@outermost { @all[id].words == full_name(tree, id) })
    and if tree.is_whole() {
      every source, scope in @of_file { @all[scope].words == namespace_of(tree, source) }
    }
}

spec fn Scopes.has_parameters(self, tree: Tree, done: Int) -> Bool {
  done <= tree.declarations.size and done <= @all.size and every id in 0..done {
    every name in tree.declarations[id].parameters { @all[id].names.has(name.text) }
  }
}

spec fn Scopes.inner(self, scope: Size, word: Str) -> Size? {
  if scope >= @all.size { return none }
  match @all[scope].names.get(word)?.target {
    some(:definition(inner) | :namespace(inner)) => inner
    else => none
  }
}

// A scope's words are those of its outer scope and one more, which leads from there to it.
spec fn Scopes.is_placed(self, scope: Size) -> Bool {
  scope < @all.size
    and @all[scope].words.last() is some(word)
    and @all[scope].outer is some(outer)
    and @all[scope].words == @all[outer].words + [word]
    and @inner(outer, word) == scope
}

// The namespaces and the first `done` declarations are placed, and no name leads anywhere else.
spec fn Scopes.is_nested(self, done: Int) -> Bool {
  @all[@outermost].words.size == 0
    and (every scope in 0..@all.size {
      if scope < done or scope > @outermost { @is_placed(scope) }
    })
    and every scope in @all {
      every word, entry in scope.names {
        match entry.target {
          :definition(inner) | :namespace(inner) => @all[inner].words == scope.words + [word]
          :parameter(_) => true
          :disputed => false
        }
      }
    }
}

proof fn words_tell_scopes_apart(scopes: Scopes, a: Size, b: Size) {
  require scopes.is_nested(scopes.outermost), a < scopes.all.size, b < scopes.all.size
  require scopes.all[a].words == scopes.all[b].words
  decreases scopes.all[a].words.size
  claim a == b

  if a != scopes.outermost and b != scopes.outermost {
    if scopes.all[a].outer is some(around_a) and scopes.all[b].outer is some(around_b) {
      words_tell_scopes_apart(scopes, around_a, around_b)
    }
  }
}

proof fn leads_toward(scopes: Scopes, scope: Size, word: Str, inner: Size) {
  require scopes.is_nested(scopes.outermost), scope < scopes.all.size, inner < scopes.all.size
  require (scopes.all[scope].words + [word]).is_prefix_of(scopes.all[inner].words)
  decreases scopes.all[inner].words.size
  claim scopes.all[scope].names.has(word)

  if scopes.all[inner].outer is some(outer) {
    if scopes.all[outer].words.size == scopes.all[scope].words.size {
      words_tell_scopes_apart(scopes, outer, scope)
    } else {
      leads_toward(scopes, scope, word, outer)
    }
  }
}

proof fn lacks_only_undeclared(scopes: Scopes, tree: Tree, scope: Size, word: Str) {
  require scopes.describes(tree), scope < scopes.all.size, not scopes.all[scope].names.has(word)
  claim not declares(tree, scopes.all[scope].words, word)

  name = scopes.all[scope].words + [word]
  prove every source in 0..tree.files.size {
    not name.is_prefix_of(namespace_of(tree, source))
  } by {
    leads_toward(scopes, scope, word, scopes.of_file[source])
  }

  prove every id in 0..tree.declarations.size { full_name(tree, id) != name } by {
    leads_toward(scopes, scope, word, id)
  }

  prove every id in 0..tree.declarations.size {
    id == scope or full_name(tree, id) != scopes.all[scope].words
  } by {
    words_tell_scopes_apart(scopes, id, scope)
  }
}

pub proof fn names_are_unique(scopes: Scopes, tree: Tree) {
  require scopes.describes(tree)
  claim text_rules.has_unique_names(tree)

  prove every id in 0..tree.declarations.size {
    every other in 0..id { full_name(tree, other) != full_name(tree, id) }
  } by {
    words_tell_scopes_apart(scopes, other, id)
  }
}
