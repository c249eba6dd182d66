// Reads the declarations of a text, by recursive descent. README.md has the grammar.

import ../mistakes { Mistake }
import ../model { NumberRange, Position }
import ./literals
import ./syntax { Declaration, File, Kind, Member, Name, NamePath, Tree, TypeName }
import ./tokens { Token, Tokens }

// Each level of nesting takes stack, here and in any generator that walks the model.
const max_nesting = 100

// `at` is the index of the next token, and never passes the end token.
type Parser { tokens: Tokens, at: Size = 0, tree: Tree, mistakes: List<Mistake> = [] }

// Adds a text's File and declarations to the tree, and returns its mistakes.
pub fn read_source(edit tree: Tree, text: Str) -> List<Mistake> {
  from text

  var parser = Parser {
    tokens: tokens.split(tree.files.size, text),
    tree: replace(edit tree, Tree {}),
  }

  parser.tree.files.push(File {})
  parser.file() catch problem {
    match problem {
      Mistake(mistake) => parser.mistakes.push(mistake)
      TooDeep(_) => parser.mistakes.push(too_deep(parser.peek().position))
    }
  }

  tree = take parser.tree
  parser.mistakes
}

fn too_deep(position: Position) -> Mistake {
  Mistake { kind: :too_deep, position, message: "this is nested more than {max_nesting} deep" }
}

fn Parser.file(edit self) {
  if @eat("namespace") { @namespace() }
  while @peek().kind is not :end {
    if not @eat(";") { @declaration(none) }
  }
}

fn Parser.namespace(edit self) {
  parts = @dotted_names("a namespace's name")
  if parts.get(max_nesting) is some(part) { fail too_deep(part.position) }
  @end_item()
  @tree.files[@peek().position.source].namespace = parts
}

fn Parser.declaration(edit self, parent: Size?) {
  max_depth max_nesting

  kind = Kind.from_name(@peek().text) else fail @expected("`record`, `enum` or `variant`")
  @at += 1
  id = @tree.declarations.size
  name = @name("a name")
  @tree.declarations.push(Declaration { kind, name, parent })
  if @eat("<") {
    loop {
      parameter = @name("a type parameter")
      @tree.declarations[id].parameters.push(parameter)
      if @ends_list(">") { break }
    }
  }

  @skip("\{")
  while not @eat("}") {
    if @eat(";") { continue }
    if @peek().kind is :number {
      @member(id)
    } else if @eat("reserved") {
      @reserved(id)
    } else if Kind.from_name(@peek().text) is not none {
      @declaration(id)
    } else {
      fail @expected("a field's or a case's number, or `}`")
    }
  }
}

fn Parser.member(edit self, id: Size) {
  number_position = @peek().position
  var member = Member { number: @member_number(), number_position, name: @name("a name") }
  kind = @tree.declarations[id].kind
  if kind is :record or (kind is :variant and @peek().text == ":") {
    @skip(":")
    member.type_name = @type_name()
  }

  @end_item()
  @tree.declarations[id].members.push(member)
}

fn Parser.reserved(edit self, id: Size) {
  loop {
    if @peek().kind is :quoted {
      token = @next()
      name = Name { text: token.text[1..token.text.size - 1], position: token.position }
      if not tokens.is_word(name.text) {
        fail syntax_mistake(name.position, "no field or case could have this name")
      }

      @tree.declarations[id].reserved_names.push(name)
    } else {
      position = @peek().position
      first = @member_number()
      last = if not @eat("to") {
        first
      } else if @eat("max") {
        Int.max_value()
      } else {
        @member_number()
      }

      @tree.declarations[id].reserved.push(NumberRange { first, last, position })
    }

    if not @eat(",") { return @end_item() }
  }
}

fn Parser.member_number(edit self) -> Int {
  token = @peek()
  if token.kind is not :number { fail @expected("a number") }
  wide = literals.integer(token.text) else -1
  if not 0 <= wide <= Int.max_value() {
    fail syntax_mistake(token.position, "expected a whole number from 0 to {Int.max_value()}")
  }

  @at += 1
  Int(wide)
}

fn Parser.type_name(edit self) -> TypeName {
  max_depth max_nesting

  path = @path("a type")
  var arguments = List<TypeName>()
  if @eat("<") {
    loop {
      arguments.push(@type_name())
      if @ends_list(">") { break }
    }
  }

  TypeName { path, arguments, is_optional: @eat("?") }
}

fn Parser.path(edit self, wanted: Str) -> NamePath {
  position = @peek().position
  is_absolute = @eat(".")
  NamePath { is_absolute, parts: @dotted_names(wanted), position }
}

fn Parser.dotted_names(edit self, wanted: Str) -> List<Name> {
  var parts: List<Name> = [@name(wanted)]
  while @eat(".") { parts.push(@name("a name")) }
  parts
}

fn Parser.name(edit self, wanted: Str) -> Name {
  if @peek().kind is not :word { fail @expected(wanted) }
  token = @next()
  Name { text: token.text, position: token.position }
}

// Reads what follows an item of a list, which may have a comma after its last one.
fn Parser.ends_list(edit self, closer: Str) -> Bool {
  has_comma = @eat(",")
  if @eat(closer) { return true }
  if not has_comma { fail @expected("`,` or `{closer}`") }
  false
}

// The last item in a pair of braces needs no semicolon.
fn Parser.end_item(edit self) {
  if @peek().text != "}" { @skip(";") }
}

fn Parser.peek(self) -> Token { @tokens.items[@at] }

fn Parser.next(edit self) -> Token {
  @at += 1
  @tokens.items[@at - 1]
}

fn Parser.eat(edit self, text: Str) -> Bool {
  is_next = @peek().text == text
  if is_next { @at += 1 }
  is_next
}

fn Parser.skip(edit self, text: Str) {
  if not @eat(text) { fail @expected("`{text}`") }
}

fn Parser.expected(self, wanted: Str) -> Mistake {
  syntax_mistake(@peek().position, "expected {wanted}, but found {@peek().described()}")
}

fn syntax_mistake(position: Position, take message: Text) -> Mistake {
  Mistake { kind: :syntax, position, message }
}
