// Finds where to go on after a missing or extra semicolon or brace, a broken head or namespace, or
// stray text. These guesses only affect a text that's refused, as do those in broken_items.stet and
// broken_annotations.stet.

part of parser

// If an item lacks only its semicolon, reports that and returns true, so that the item is kept.
fn Parser.mend_semicolon(edit self) -> Bool {
  proved require @at > 0

  if @peek().text == ","
      and (@starts_item(@at + 1)
        or @starts_unnumbered_member(@at + 1)
        or @text_at(@at + 1) == "}") {
    @mistakes.push(@expected("`;`"))
    @at += 1
    return true
  }

  starts_field = @peek().starts_line and @is_word(@at) and @text_at(@at + 1) == ":"
  if not (starts_field or @starts_item(@at)) { return false }
  last = @tokens.items[@at - 1]
  @mistakes.push(syntax_mistake(last.end(), "expected `;` after {last.described()}"))
  true
}

// Says whether the body of the declaration at `start` is over without its `}`, and reports that.
// Indentation is only consulted if the text lacks a brace. It then keeps the rest of the text from
// being read as nested in this declaration.
fn Parser.ends_unclosed(edit self, start: Size, id: Size) -> Bool {
  proved require start <= @at and @has(id)

  token = @peek()
  is_outdented = token.starts_line and token.position.column <= @tokens.items[start].position.column
  starts_next = token.text == "@" or @starts_declaration(@at)
  if token.kind is not :end and not (@unclosed_braces > 0 and is_outdented and starts_next) {
    return false
  }

  if @unsure_at != @at {
    name = @tree.declarations[id].name
    @mistakes.push(syntax_mistake(name.position, "`{name.text}` has no closing `}`"))
  }

  // The text may have been cut short, or what's nested here may have been meant to follow it.
  if @peek().kind is :end {
    @tree.declarations[id].has_gaps = true
    for nested in @tree.declarations[id + 1..] {
      if nested.parent == id { @tree.excused_names.add(nested.name.text) }
    }
  }

  @unclosed_braces -= 1
  true
}

// In a text with too many closing braces, reports and skips one that would end the outermost
// declaration at `start` while more of its body follows.
fn Parser.skip_early_brace(edit self, start: Size, id: Size) -> Bool {
  proved require start <= @at and @has(id)

  if @unclosed_braces >= 0 or @peek().text != "}" { return false }
  after = @tokens.items[if @text_at(@at + 1) == ";" { @at + 2 } else { @at + 1 }]
  is_indented = after.starts_line and after.position.column > @tokens.items[start].position.column
  if after.kind is :end or not (after.kind is :number or is_indented) { return false }

  message = "this `}` would close {quote(@tree.declarations[id].name.text)} before its end"
  @mistakes.push(syntax_mistake(@peek().position, message))
  @unclosed_braces += 1
  @at += 1
  true
}

// Skips the rest of a declaration's head, and returns whether a body follows.
fn Parser.skip_to_body(edit self, id: Size) -> Bool {
  proved require @has_reported()
  proved require @has(id)

  @tree.declarations[id].has_broken_head = true
  @tree.declarations[id].has_gaps = true
  while @peek().kind is not :end and @peek().text is not "}" | ";" {
    if @eat("\{") { return true }
    if @starts_item(@at) {
      if @peek().kind is :number or @peek().text == "reserved" {
        @unclosed_braces += 1
        return true
      }

      if @peek().starts_line { return false }
    }

    @skip_token(:stray_text)
  }

  if @peek().kind is :end { @unsure_at = @at }
  false
}

// Skips the broken namespace whose keyword is at `start`. Even the parts of its name that were read
// are skipped, so that uses of them are excused.
fn Parser.skip_namespace(edit self, start: Size) {
  proved require @has_reported()
  proved require start <= @at and @tokens.items[start].kind is not :end
  claim @at > start

  @tree.files[@peek().position.source].has_broken_namespace = true
  @at = start + 1
  while @peek().kind is not :end and not @starts_item(@at) and not @eat(";") {
    @skip_token(:stray_text)
  }
}

// Skips a run of text that's outside any declaration, so that all of it is one mistake.
fn Parser.skip_to_declaration(edit self) {
  proved require @has_reported()

  var blocks = 0
  while @peek().kind is not :end {
    if @peek().text == "\{" { blocks += 1 }
    if @peek().text == "}" { blocks -= 1 }
    @skip_token(if blocks > 0 { :stray_block } else { :stray_text })
    if blocks > 0 and @peek().position.column > 1 { continue }
    if @starts_type_head(@at) { return }
    if @peek().starts_line and (@starts_declaration(@at) or @peek().text is "@" | "namespace") {
      return
    }
  }
}
