// Keeps the tokens that are skipped after syntax mistakes, and works out which names they may have
// been meant to declare. Uses of those are excused, so that one slip isn't reported many times.

part of parser

// Where a token was skipped, which decides what the author may have meant by it.
type Place =
  // In text that starts no item, or in the rest of a broken namespace or declaration's head.
  | stray_text
  // Between braces, in text that starts no item.
  | stray_block
  // In a broken item that's outside any declaration.
  | outer_item
  // Between the braces of what may be that item's body.
  | outer_item_block
  // In a broken item in this declaration's body.
  | body(Size)

// The tokens from `start` up to `end`, which were all skipped in one kind of place.
type SkippedRun { start: Size, end: Size, place: Place }

fn Parser.skip_token(edit self, place: Place) {
  proved require @has_reported() and not @is_at_end() and @has_place(place)
  claim @at == old @at + 1

  if place is :body(id) {
    @tree.declarations[id].has_gaps = true
    if @is_word(@at) {
      @tree.declarations[id].excused_member_names.add(@tokens.items[@at].text)
    }
  }

  if edit @skipped.last() is some(run) and run.end == @at and run.place == place {
    run.end = @at + 1
  } else {
    @skipped.push(SkippedRun { start: @at, end: @at + 1, place })
  }

  @at += 1
}

// Excuses each skipped word that may declare a name. The words that follow a member's number on its
// line are the member's name, which declares none. Such a name can run from the end of one skip
// into the next, so this goes through all of a text's skipped tokens at once.
fn Parser.excuse_skipped_words(edit self) {
  var name_goes_on_at: Size? = none
  for run in @skipped {
    for at in run.start..run.end {
      is_in_member_name = name_goes_on_at == at and not @starts_type_head(at - 1)
      if not is_in_member_name and @may_declare_name(at, run.place) {
        @tree.excused_names.add(@tokens.items[at].text)
      }

      if (is_in_member_name or @is_member_number(at, run.place)) and @continues_name(at + 1) {
        name_goes_on_at = at + 1
      }
    }
  }
}

// Stray text could be anything. Most of an item's words only use names, so there a word has to look
// declared.
fn Parser.may_declare_name(self, at: Size, place: Place) -> Bool {
  @is_word(at) and match place {
    :stray_text | :stray_block => true
    :outer_item | :outer_item_block | :body(_) => @is_keyword(at - 1) or @text_at(at + 1) == "\{"
  }
}

// Where no member belongs, a number is only taken for one's if a name and a `:` could follow.
fn Parser.is_member_number(self, at: Size, place: Place) -> Bool {
  proved require at < @tokens.items.size

  @tokens.items[at].kind is :number and not @is_keyword(at - 1) and match place {
    :stray_block | :outer_item_block | :body(_) => true
    :stray_text | :outer_item => @text_at(at + 2) == ":"
  }
}
