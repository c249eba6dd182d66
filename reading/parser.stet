// Reads the declarations of a text, by recursive descent. README.md has the grammar.

part lookahead, recovery, broken_items, broken_annotations, skipped_tokens, parser_values, prefaces

must only panic explicitly

import ../mistakes { Mistake, quote }
import ../model { NumberRange, Position }
import ./literals
import ./syntax {
  AnnotationUse, Declaration, File, Form, Kind, Literal, Member, MemberNumber, Name, NamePath,
  Preface, Tree, TypeName, WrittenLength,
}
import ./tokens { Token, Tokens }

// Each level of nesting takes stack, here and in any generator that walks the model.
const max_nesting = 100

const declaration_words = "`record`, `enum`, `variant` or `annotation`"

type Parser {
  tokens: Tokens,
  // The index of the next token, which never passes the end token.
  at: Size = 0,
  tree: Tree,
  mistakes: List<Mistake> = [],
  // How many more braces the text opens than it closes, apart from those that are accounted for.
  // It's an i128 so that no proof has to bound it.
  unclosed_braces: i128,
  // Where the last skip stopped, if it found no semicolon. It may have passed a closing brace.
  unsure_at: Size? = none,
  skipped: List<SkippedRun> = [],
  is_past_namespace: Bool = false,
  // What `measure_brackets` returns, once an annotation's mistake has needed it.
  bracket_sizes: Map<Size, Size>? = none,
}
  claim @tokens.are_of(@tree.files.size - 1) and @at < @tokens.items.size
  claim @tree.is_ordered()
  claim every run in @skipped { run.end < @tokens.items.size }
  claim every method {
    identical(@tokens, old @tokens) and @tree.declarations.size >= old @tree.declarations.size
  }
  claim every method { @mistakes.size >= old @mistakes.size }
  claim every method {
    every id, declaration in old @tree.declarations {
      @tree.declarations[id].kind == declaration.kind
    }
  }
  // Whoever catches a failure reports it.
  claim every method {
    if succeeds and (old self).reports_losses() { @reports_losses() }
  }
  // What has been read is never read again, apart from a broken namespace's name.
  claim every method except [skip_namespace] { @at >= old @at }

spec fn Parser.is_at_end(self) -> Bool { @tokens.items[@at].kind is :end }

spec fn Parser.has_reported(self) -> Bool { @mistakes.size > 0 }

spec fn Parser.reports_losses(self) -> Bool {
  @has_reported() or (@tree.is_whole() and @unsure_at is none and @skipped.is_empty())
}

spec fn Parser.has_body(self, id: Size) -> Bool {
  id < @tree.declarations.size and @tree.declarations[id].kind is not some(:annotation)
}

spec fn Parser.has(self, id: Size?) -> Bool {
  if id is some(index) { index < @tree.declarations.size } else { true }
}

spec fn Parser.has_place(self, place: Place) -> Bool {
  if place is :body(id) { @has(id) } else { true }
}

// Adds a text's File and declarations to the tree, and returns its mistakes.
pub fn read_source(edit tree: Tree, text: Str) -> List<Mistake> {
  from text
  proved require tree.is_ordered()
  claim terminates
  claim if (old tree).is_whole() and result.is_empty() { tree.is_whole() }
  claim tree.is_ordered() and tree.files.size == old tree.files.size + 1

  found = tokens.split(tree.files.size, text)
  var unclosed_braces: i128 = 0
  for token in found.items {
    if token.text == "\{" { unclosed_braces += 1 }
    if token.text == "}" { unclosed_braces -= 1 }
  }

  tree.files.push(File {})
  var parser = Parser { tokens: found, tree: replace(edit tree, Tree {}), unclosed_braces }
  parser.file()
  tree = take parser.tree
  parser.mistakes
}

fn Parser.file(edit self) {
  while @peek().kind is not :end {
    if not @eat(";") { @read_or_skip(none) }
  }

  @excuse_skipped_words()
}

// Reads one item in the body of `owner`, or reports its mistake and skips the rest of it.
fn Parser.read_or_skip(edit self, owner: Size?) {
  proved require not @is_at_end() and if owner is some(id) { @has_body(id) }
  claim @at > old @at

  start = @at
  (if owner is some(id) { @item(id) } else { @top_item() }) catch problem {
    found = match problem {
      Mistake(mistake) => mistake
      TooDeep(_) => too_deep(@peek().position)
    }

    // The last skip may have stopped at the token that it blamed, and that may start no item
    // either.
    if @mistakes.last() != found { @mistakes.push(found) }
    if not @skip_annotations(start, item_place(owner)) { @skip_item(start, owner) }
  }
}

fn Parser.top_item(edit self) {
  proved require not @is_at_end()
  claim if succeeds { @at > old @at }

  preface_start = @at
  preface = @preface()
  start = @at
  if @starts_namespace() {
    if not @is_past_namespace { @tree.files[@peek().position.source].preface = preface }
    is_misspelled = @peek().text != "namespace"
    @namespace() catch mistake {
      @mistakes.push(mistake)
      @skip_namespace(start)
    }

    if not is_misspelled { @is_past_namespace = true }
  } else if @starts_declaration(start) or @is_keyword(start) {
    @is_past_namespace = true
    @declaration(none, preface)
  } else {
    @mistakes.push(@expected(declaration_words))
    if not @skip_annotations(preface_start, :stray_text) { @skip_to_declaration() }
  }
}

fn Parser.namespace(edit self) {
  if @is_past_namespace {
    fail syntax_mistake(@peek().position, "a text has one namespace, which comes first")
  }

  @skip("namespace")
  parts = @dotted_names("a namespace's name")
  if parts.get(max_nesting) is some(part) { fail too_deep(part.position) }
  @end_item()
  comment_lines = @comments_beside(parts[0])
  edit file = @tree.files[@peek().position.source]
  file.namespace = parts
  file.preface.comment_lines.append(comment_lines)
}

// It recovers from any mistake in a body, or between a name and a body.
fn Parser.declaration(edit self, parent: Size?, take preface: Preface) {
  max_depth max_nesting
  proved require not @is_at_end() and @has(parent)
  proved require @has_reported() or preface.is_whole()
  claim if succeeds { @at > old @at }

  start = @at
  kind = Kind.from_name(@peek().text)
  if kind is none { @mistakes.push(@expected(declaration_words)) }
  @at += 1
  id = @tree.declarations.size
  name = @declared_name("a name")
  @tree.declarations.push(Declaration {
    kind,
    name,
    parent,
    preface,
    has_broken_head: kind is none,
  })

  if kind is some(:annotation) { return @annotation_type(id) }
  @head(id) catch mistake {
    @mistakes.push(mistake)
    if not @skip_to_body(id) { return }
  }

  @attach_comments(id)
  loop {
    decreases @tokens.items.size - @at

    if parent is none and @skip_early_brace(start, id) { continue }
    if @eat("}") { break }
    if @eat(";") { continue }
    if @ends_unclosed(start, id) { return }
    @read_or_skip(id)
  }

  // After a longer declaration, a comment is more likely to say "end of Order" than what it's for.
  if @tokens.items[@at - 1].position.line == name.position.line { @attach_comments(id) }
}

// Reads what follows the name in an annotation's declaration.
fn Parser.annotation_type(edit self, id: Size) {
  proved require @has(id) and not @has_body(id) and @tree.declarations[id].members.is_empty()
  proved require @at > 0

  @tree.declarations[id].has_broken_head = true  // This stays if a step below fails.
  type_name: TypeName? = if @eat(":") { @type_name() } else { none }
  @end_item()
  @attach_comments(id)
  edit declaration = @tree.declarations[id]
  declaration.has_broken_head = false
  if type_name is not none {
    declaration.members.push(Member { number: none, name: declaration.name, type_name })
  }
}

// Reads from a declaration's name to its opening brace.
fn Parser.head(edit self, id: Size) {
  proved require @has(id)

  if @tree.declarations[id].kind is not some(:enum) and @eat("<") {
    loop {
      parameter = @declared_name("a type parameter")
      @tree.declarations[id].parameters.push(parameter)
      if @ends_list(">") { break }
    }
  }

  @skip("\{")
}

fn Parser.item(edit self, id: Size) {
  proved require @has_body(id)
  claim if succeeds { @at > old @at }

  preface = @preface()
  if @peek().kind is :number or @starts_unnumbered_member(@at) {
    @member(id, preface)
  } else if preface.annotations.is_empty() and @eat("reserved") {
    @reserved(id)
  } else if @starts_declaration(@at) or @is_keyword(@at) {
    @declaration(id, preface)
  } else {
    fail @expected("a field's or a case's number")
  }
}

fn Parser.member(edit self, id: Size, take preface: Preface) {
  proved require @has_body(id) and (@has_reported() or preface.is_whole())
  claim if succeeds { @at > old @at }

  position = @peek().position
  var number: MemberNumber? = none
  if @peek().kind is :number {
    if @member_number() is some(value) { number = MemberNumber { value, position } }
  } else {
    @mistakes.push(syntax_mistake(position, "`{@peek().text}` needs a number before it"))
  }

  name = @member_name(id)
  var member = Member { number, name, preface, has_doubtful_name: @continues_name(@at) }
  @member_parts(edit member, @tree.declarations[id].kind) catch problem {
    member.is_broken = true
    @tree.declarations[id].members.push(member)
    fail problem
  }

  member.preface.comment_lines.append(@comments_beside(member.name))
  @tree.declarations[id].members.push(member)
}

fn Parser.member_parts(edit self, edit member: Member, kind: Kind?) {
  proved require @at > 0
  claim if succeeds and (old self).continues_name(old @at) { @has_reported() }

  var type_name: TypeName? = none
  if kind is some(:record) or (kind is not some(:enum) and @peek().text == ":") {
    @skip(":")
    type_name = @type_name()
  }

  // The type is only kept once it's known to end here, since `list<u8>` may be mistyped as
  // `list u8`.
  if kind is none | some(:record) and @eat("=") {
    member.type_name = type_name
    default = @literal()
    @end_item()
    member.default = default
  } else {
    @end_item()
    member.type_name = type_name
  }
}

fn Parser.reserved(edit self, id: Size) {
  proved require @has(id) and @at > 0

  loop {
    position = @peek().position
    if @peek().kind is :quoted {
      quoted = @next().text
      name = Name { text: quoted[1..quoted.size - 1], position }
      if tokens.is_name(name.text) {
        @tree.declarations[id].reserved_names.push(name)
      } else {
        @mistakes.push(syntax_mistake(position, "no field or case could have this name"))
      }
    } else if @reserved_range() is some(range) {
      @tree.declarations[id].reserved.push(range)
    }

    if not @eat(",") { return @end_item() }
  }
}

fn Parser.reserved_range(edit self) -> NumberRange? {
  position = @peek().position
  first = @member_number()
  last: Int? = if not @eat("to") {
    first
  } else if @eat("max") {
    Int.max_value()
  } else {
    @member_number()
  }

  NumberRange { first: try first, last: try last, position }
}

// Reports a number that can't be a member's, and returns none for it.
fn Parser.member_number(edit self) -> Int? {
  claim if succeeds and result is none { @has_reported() }

  if @peek().kind is not :number { fail @expected("a number") }
  token = @next()
  if literals.integer(token.text) is some(number) and 0 <= number <= Int.max_value() {
    return Int(number)
  }

  hint = if token.text.contains("..") { ", or a range such as `1 to 5`" } else { "" }
  @mistakes.push(
    syntax_mistake(token.position, "expected a whole number from 0 to {Int.max_value()}{hint}")
  )
  none
}

fn Parser.type_name(edit self) -> TypeName {
  max_depth max_nesting
  claim if succeeds { @at > old @at }

  path = @path("a type")
  var arguments = List<TypeName>(), length: WrittenLength? = none
  if @eat("<") {
    while length is none {
      arguments.push(@type_name())
      if @ends_list(">") { break }
      if @starts_length(path) { length = @closing_length() }
    }
  }

  TypeName { path, arguments, length, is_optional: @eat("?") }
}

// Reads a length and the `>` after it.
fn Parser.closing_length(edit self) -> WrittenLength {
  proved require not @is_at_end()

  token = @next()
  _ = @eat(",")
  @skip(">")
  WrittenLength { value: literals.integer(token.text), position: token.position }
}

fn Parser.path(edit self, wanted: Str) -> NamePath {
  position = @peek().position
  is_absolute = @eat(".")
  NamePath { is_absolute, parts: @dotted_names(wanted), position }
}

fn Parser.dotted_names(edit self, wanted: Str) -> List<Name> {
  var parts: List<Name> = [@name(wanted)]
  while @eat(".") { parts.push(@name("a name")) }
  parts
}

fn Parser.word(edit self, wanted: Str) -> Name {
  if @peek().kind is not :word { fail @expected(wanted) }
  token = @next()
  Name { text: token.text, position: token.position }
}

// Reads a use of a name.
fn Parser.name(edit self, wanted: Str) -> Name {
  name = @word(wanted)
  if not tokens.is_name(name.text) { fail not_a_name(name) }
  name
}

// Reads the name of a type, a type parameter or an annotation where it's declared. One that has a
// stray character is reported and kept, so that the rest of its item is checked. Its stem may be
// what was meant, so uses of that are excused.
fn Parser.declared_name(edit self, wanted: Str) -> Name {
  name = @word(wanted)
  if not tokens.is_name(name.text) {
    @mistakes.push(not_a_name(name))
    @tree.excused_names.add(tokens.stem(name.text))
  }

  name
}

// Does the same for a field or a case, whose stem is only excused in values of its own type.
fn Parser.member_name(edit self, id: Size) -> Name {
  proved require @has(id)

  name = @word("a name")
  if not tokens.is_name(name.text) {
    @mistakes.push(not_a_name(name))
    @tree.declarations[id].excused_member_names.add(tokens.stem(name.text))
  }

  name
}

// Reads what follows an item of a list, which may have a comma after its last one.
fn Parser.ends_list(edit self, closer: Str) -> Bool {
  proved require not closer.is_empty()

  has_comma = @eat(",")
  if @eat(closer) { return true }
  if not has_comma { fail @expected("`,` or `{closer}`") }
  false
}

// The last item in a pair of braces needs no semicolon.
fn Parser.end_item(edit self) {
  proved require @at > 0

  if @eat(";") or @peek().text == "}" { return }
  if not @mend_semicolon() { fail @expected("`;`") }
}

fn Parser.next(edit self) -> Token {
  proved require not @is_at_end()

  @at += 1
  @tokens.items[@at - 1]
}

fn Parser.eat(edit self, text: Str) -> Bool {
  proved require not text.is_empty()

  is_next = @peek().text == text
  if is_next { @at += 1 }
  is_next
}

fn Parser.skip(edit self, text: Str) {
  proved require not text.is_empty()

  if not @eat(text) { fail @expected("`{text}`") }
}

fn Parser.expected(self, wanted: Str) -> Mistake {
  syntax_mistake(@peek().position, "expected {wanted}, but found {@peek().described()}")
}

fn syntax_mistake(position: Position, take message: Text) -> Mistake {
  Mistake { kind: :syntax, position, message }
}

fn not_a_name(word: Name) -> Mistake {
  message = "{quote(word.text)} can't be a name, which has only ASCII letters, digits and `_`"
  syntax_mistake(word.position, message)
}

fn too_deep(position: Position) -> Mistake {
  Mistake { kind: :too_deep, position, message: "this is nested more than {max_nesting} deep" }
}
