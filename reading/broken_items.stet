// Finds where an item that has a syntax mistake ends, by following its brackets from its start.

part of parser

// What the tokens of a broken item have shown so far.
type BrokenItem {
  // The index of its first token.
  start: Size,
  // The open braces that may hold a body. A `;` inside them doesn't end the item.
  open_blocks: Int = 0,
  // The open braces of a value. They're counted apart because a `;` may show that they were never
  // closed.
  open_value_braces: Int = 0,
  // These show where an annotation's value ends.
  open_parentheses: Int = 0,
  // Whether a `{` here would be a value's. That starts at a `=` or a `(`.
  is_in_value: Bool = false,
  // Whether the item starts with an annotation, and hasn't reached a default's `=`. Until then, a
  // value ends with its parentheses.
  is_in_preface: Bool,
  // Whether the last `;`, or `}` of a block, left no block open.
  has_ended: Bool = false,
}

// Skips the item that began at `start`, in the body of `owner`. It goes back to the start, to know
// which braces are open. But it never stops before the mistake, or what was read already would be
// declared and reported again.
fn Parser.skip_item(edit self, start: Size, owner: Size?) {
  proved require @has_reported()
  proved require start <= @at and @tokens.items[start].kind is not :end and @has(owner)
  claim @at > start

  earliest_stop = max(@at, start + 1)
  var item = BrokenItem { start, is_in_preface: @text_at(start) == "@" }
  @at = start
  while @peek().kind is not :end and (@at < earliest_stop or not @is_past(item)) {
    @follow_token(edit item)
    @skip_token(item_place(owner, item.open_blocks))
  }

  if not item.has_ended { @unsure_at = @at }
}

fn item_place(owner: Size?, open_blocks: Int = 0) -> Place {
  if owner is some(id) { return :body(id) }
  if open_blocks > 0 { :outer_item_block } else { :outer_item }
}

// An item that lacks its `;` stops at its owner's `}`, or at a line that starts another item.
fn Parser.is_past(self, item: BrokenItem) -> Bool {
  if item.has_ended { return true }
  if item.open_blocks > 0 { return false }
  if @peek().text == "}" { return @closed_by_brace(item) is :owner }
  @peek().starts_line
    and (@starts_item(@at) or (item.open_value_braces == 0 and @starts_unnumbered_member(@at)))
}

// Brings `item`, and the text's count of unclosed braces, up to date with the next token.
fn Parser.follow_token(edit self, edit item: BrokenItem) {
  proved require not @is_at_end()

  match @peek().text {
    "=" => {
      item.is_in_value = true
      item.is_in_preface = false
    }
    "(" => {
      item.is_in_value = true
      item.open_parentheses += 1
    }
    ")" => {
      item.open_parentheses -= 1
      is_closed = item.open_parentheses <= 0 and item.open_value_braces == 0
      if item.is_in_preface and is_closed { item.is_in_value = false }
    }
    "\{" => @follow_opening_brace(edit item)
    "}" => @follow_closing_brace(edit item)
    ";" if item.open_value_braces == 0 or @semicolon_ends_value() => {
      @unclosed_braces -= item.open_value_braces
      item.open_value_braces = 0
      item.is_in_value = false
      item.has_ended = item.open_blocks == 0
    }
    else => {}
  }
}

fn Parser.follow_opening_brace(edit self, edit item: BrokenItem) {
  if item.is_in_value {
    item.open_value_braces += 1
  } else if @at == item.start and @unclosed_braces > 0 {
    // No item starts with a brace, so this is taken for one that the text has too many of.
    @unclosed_braces -= 1
  } else {
    item.open_blocks += 1
  }
}

fn Parser.follow_closing_brace(edit self, edit item: BrokenItem) {
  match @closed_by_brace(item) {
    :value => item.open_value_braces -= 1
    :unopened_value => @unclosed_braces += 1
    :block => {
      item.open_blocks -= 1
      item.has_ended = item.open_blocks == 0
    }
    :owner => {}
  }
}

// What a `}` in a broken item closes. An `unopened_value` is one whose `{` was left out.
type Closed = value | unopened_value | block | owner

fn Parser.closed_by_brace(self, item: BrokenItem) -> Closed {
  if item.open_value_braces > 0 { return :value }
  if item.is_in_value and @unclosed_braces < 0 { return :unopened_value }
  if item.open_blocks > 0 { :block } else { :owner }
}

// Inside a value's braces, a semicolon may have been meant as a comma. It's only taken for the end
// if another item follows it, or a `}` that looks like the owner's.
fn Parser.semicolon_ends_value(self) -> Bool {
  proved require not @is_at_end()

  after = @tokens.items[@at + 1]
  @starts_item(@at + 1) or (after.text == "}" and after.starts_line and @text_at(@at + 2) != ";")
}
