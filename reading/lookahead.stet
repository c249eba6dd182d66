// Says what the tokens ahead are, and what they start, without reading them. Both good and broken
// texts depend on these answers.

part of parser

fn Parser.peek(self) -> Token { @tokens.items[@at] }

fn Parser.text_at(self, at: Int) -> Str { @tokens.items.get(at)?.text else "" }

fn Parser.is_word(self, at: Int) -> Bool { @tokens.items.get(at)?.kind is some(:word) }

fn Parser.is_keyword(self, at: Int) -> Bool { Kind.from_name(@text_at(at)) is not none }

// This includes one whose keyword is misspelled, as in `struct Point {`.
fn Parser.starts_declaration(self, at: Int) -> Bool {
  @is_word(at) and @is_word(at + 1) and (@is_keyword(at) or @text_at(at + 2) is "\{" | "<")
}

// Even in the middle of skipped text, this is hardly anything but a declaration.
fn Parser.starts_type_head(self, at: Int) -> Bool {
  @is_keyword(at) and @is_word(at + 1) and @text_at(at + 2) is "\{" | "<"
}

// A first line such as `package a.b;` is taken for a misspelled namespace.
fn Parser.starts_namespace(self) -> Bool {
  if @peek().text == "namespace" { return true }
  if @is_past_namespace or @is_keyword(@at) { return false }
  @is_word(@at) and @is_word(@at + 1) and @text_at(@at + 2) is ";" | "."
}

fn Parser.starts_declaration_or_namespace(self, at: Int) -> Bool {
  @starts_declaration(at) or (@text_at(at) == "namespace" and @is_word(at + 1))
}

fn Parser.starts_unnumbered_member(self, at: Int) -> Bool {
  @is_word(at) and @text_at(at + 1) is ":" | ";" | "," | "}" and @text_at(at) != "reserved"
}

fn Parser.starts_item(self, at: Size) -> Bool {
  proved require at < @tokens.items.size

  is_range = @text_at(at + 1) == "to" and @text_at(at + 2) is not ":" | ";"
  (@tokens.items[at].kind is :number and @is_word(at + 1) and not is_range)
    or (@text_at(at) == "reserved" and @tokens.items[at + 1].kind is :number | :quoted)
    or (@text_at(at) is "@" | "namespace" and @is_word(at + 1))
    or @starts_declaration(at)
}

// Says whether the token could be more of a member's name, as in `text name`, `user.id` or `a$b`.
fn Parser.continues_name(self, at: Int) -> Bool {
  token = @tokens.items.get(at) else return false
  is_bracket = token.text is "\{" | "}" | "(" | ")" | "[" | "]" | "<" | ">"
  ends_name = is_bracket or token.text is "," | ";" | ":" | "=" | "?" | "@"
  token.kind is :word | :symbol and not ends_name and not token.starts_line
}

// A number that doesn't end a type's arguments is only taken for a length in a list, and not if it
// looks like the next member's.
fn Parser.starts_length(self, path: NamePath) -> Bool {
  if @peek().kind is not :number { return false }
  is_last = @text_at(if @text_at(@at + 1) == "," { @at + 2 } else { @at + 1 }) == ">"
  is_last or (path.written() == "list" and not (@peek().starts_line and @starts_item(@at)))
}
