// Reads the values of defaults and annotations.

part of parser

fn Parser.literal(edit self) -> Literal {
  max_depth max_nesting
  claim if succeeds { @has_reported() or result.is_whole() }
  claim if succeeds { @at > old @at }

  position = @peek().position
  form: Form = if @peek().kind is :word {
    :word(@name("a value").text)
  } else if @peek().kind is :number {
    @number_form()
  } else if @peek().kind is :quoted {
    @quoted_form()
  } else if @eat(".") {
    :case(@name("a case's name"), @argument())
  } else if @eat("[") {
    :brackets(@items())
  } else if @eat("\{") {
    :braces(@entries())
  } else {
    fail @expected("a value")
  }

  Literal { form, position }
}

fn Parser.number_form(edit self) -> Form {
  proved require not @is_at_end()

  token = @next()
  if literals.is_integer(token.text) or literals.is_decimal(token.text) {
    return :number(token.text)
  }

  @mistakes.push(syntax_mistake(token.position, "`{token.text}` isn't a number"))
  :malformed
}

fn Parser.quoted_form(edit self) -> Form {
  proved require @peek().kind is :quoted

  token = @next()
  text = literals.unescape(token.text[1..token.text.size - 1]) catch bad {
    position = Position { ..token.position, column: token.position.column + 1 + bad.offset }
    @mistakes.push(
      syntax_mistake(
        position,
        `the escapes are \", \\, \n, \r, \t and \u{…} with a character's code in hex`,
      )
    )
    return :malformed
  }

  :quoted(text)
}

// Reads a value in parentheses, if there is one.
fn Parser.argument(edit self) -> Literal? {
  claim if succeeds and result is some(literal) { @has_reported() or literal.is_whole() }

  if not @eat("(") { return none }
  value = @literal()
  @skip(")")
  value
}

fn Parser.items(edit self) -> List<Literal> {
  claim if succeeds {
    @has_reported() or every item in result { item.is_whole() }
  }

  var items = List<Literal>()
  if @eat("]") { return items }
  loop {
    items.push(@literal())
    if @ends_list("]") { return items }
  }
}

fn Parser.entries(edit self) -> List<(Literal, Literal)> {
  claim if succeeds {
    @has_reported() or every entry in result { entry.0.is_whole() and entry.1.is_whole() }
  }

  var entries = List<(Literal, Literal)>()
  if @eat("}") { return entries }
  loop {
    key = @literal()
    @skip(":")
    entries.push((key, @literal()))
    if @ends_list("}") { return entries }
  }
}
