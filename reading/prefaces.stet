// Reads the annotations and comments that are attached to an item.

part of parser

// Reads the annotations before an item, with the comments above and among them.
fn Parser.preface(edit self) -> Preface {
  claim if succeeds { @has_reported() or result.is_whole() }

  var preface = Preface {}
  loop {
    if @tokens.above.get(@at) is some(lines) {
      preface.comment_lines.append(lines.map(line => copy line))
    }

    if not @eat("@") { return preface }
    preface.annotations.push(AnnotationUse {
      path: @path("an annotation's name"),
      argument: @argument(),
    })

    preface.add_comment(@trailing_comment())
  }
}

// Returns the comment that directly follows the last token that was read.
fn Parser.trailing_comment(self) -> Text? { copy try @tokens.beside.get(@at - 1) }

fn Parser.add_trailing_comment(edit self, id: Size) {
  proved require @has(id)

  comment = @trailing_comment()
  @tree.declarations[id].preface.add_comment(comment)
}
