// Reads the annotations and comments that are attached to an item.

part of parser

// Reads the annotations before an item, with the comments above and among them.
fn Parser.preface(edit self) -> Preface {
  claim if succeeds { @has_reported() or result.is_whole() }

  var preface = Preface {}
  loop {
    if @tokens.above.get(@at) is some(lines) {
      preface.comment_lines.append(lines.map(line => copy line))
    }

    if not @eat("@") { return preface }
    preface.annotations.push(AnnotationUse {
      path: @path("an annotation's name"),
      argument: @argument(),
    })

    if @trailing_comment() is some(line) { preface.comment_lines.push(line) }
  }
}

// Returns the comment that follows the last token that was read, and any extra semicolons.
fn Parser.trailing_comment(self) -> Text? {
  rest = @tokens.items[@at..]
  extra = try rest.find_where(token => token.text != ";" or token.starts_line)
  copy try @tokens.beside.get(@at + extra - 1)
}

// Returns the comments beside an item that has just been read, or whose opening brace has. If it
// went on past its name's line, that line may have one too.
fn Parser.comments_beside(self, name: Name) -> List<Text> {
  var lines = List<Text>()
  if @tokens.items[..@at].find_last_where(token => token.position.line == name.position.line)
        is some(last)
      and last < @at - 1
      and @tokens.beside.get(last) is some(early) {
    lines.push(early)
  }

  if @trailing_comment() is some(late) { lines.push(late) }
  lines
}

fn Parser.attach_comments(edit self, id: Size) {
  proved require @has(id)

  lines = @comments_beside(@tree.declarations[id].name)
  @tree.declarations[id].preface.comment_lines.append(lines)
}
