// Writes texts with every part of the notation, in a drawn layout, and builds the model that they
// should give as it goes.

import random { Rng }
import schemanote {
  Annotation, Body, Case, Definition, Field, File, NumberRange, Position, Type, Value,
}
import ./drawn_values
import ./helpers { pick, sources_of }
import ./worlds { Plan }

pub data Drawn {
  texts: List<Text> = [],
  files: List<File> = [],
  definitions: List<Definition> = [],
}

// Says where a plan is declared.
type Home { source: Size, parent: Size? }

type Writer {
  rng: Rng,
  plans: List<Plan>,
  homes: List<Home> = [],
  // The absolute name of each plan.
  names: List<Text> = [],
  // The annotations `flag` and `note` are declared after the plans, and `note` takes this.
  note_type: Type,
  drawn: Drawn = Drawn {},
  position: Position = Position { source: 0, line: 1, column: 1 },
  line_end: Text = "\n",
  // The line of the name of the item that's being written, and the comment that ended it early.
  name_line: Int? = none,
  name_comment: Text? = none,
}

const namespaces: List<Text> = ["one", "", "one.two"]

pub fn draw_schema(seed: u64) -> Drawn {
  var rng = random.new(seed)
  plans = worlds.draw_finite_world(edit rng)
  note_type = worlds.draw_type(edit rng, plans, 0, 7, 2)
  var writer = Writer { rng, plans, note_type }
  writer.choose_homes()
  for source in 0..namespaces.size { writer.file(source) }
  writer.annotation_declaration("flag", none)
  writer.annotation_declaration("note", note_type)
  writer.drawn
}

fn Writer.choose_homes(edit self) {
  var source: Size = 0, open = List<Size>()
  for id in 0..@plans.size {
    open.truncate(@rng.below(open.size + 1))
    if open.is_empty() { source = min(source + @rng.below(2), namespaces.size - 1) }
    parent = copy open.last()
    outer = parent.map(at => copy @names[at]) else ".{namespaces[source]}".trim_suffix(".")
    @homes.push(Home { source, parent })
    @names.push("{outer}.D{id}")
    open.push(id)
  }
}

fn Writer.add(edit self, text: Str) {
  @drawn.texts[@position.source].add(text)
  @position.column += text.char_count()
}

fn Writer.end_line(edit self) {
  @add(copy @line_end)
  @position = Position { ..@position, line: @position.line + 1, column: 1 }
}

// Writes a token after a drawn gap, and returns its position. It leaves no blank line.
fn Writer.put(edit self, token: Str) -> Position {
  if @position.column > 1 and @rng.below(6) == 0 {
    if @name_line == @position.line and @rng.below(2) == 0 {
      @name_comment = @comment()
    } else {
      @end_line()
    }
  }

  needs_gap = token.size > 1 or token[0].is_digit()
  if (needs_gap and @position.column > 1) or @rng.below(3) == 0 {
    @add([" ", "\t", "   "][@rng.below(3)])
  }

  position = @position
  @add(token)
  position
}

fn Writer.put_name(edit self, name: Str) -> Position {
  position = @put(name)
  @name_line = position.line
  position
}

fn Writer.puts(edit self, tokens: [Str]) {
  for token in tokens { _ = @put(token) }
}

fn Writer.comment(edit self) -> Text {
  said = "{pick(edit @rng, ["plain", "é 😀", " \"indented", "} ; // @"])} {@rng.below(100)}"
  @add("{pick(edit @rng, ["//", "///"])} {said}")
  @end_line()
  said
}

fn Writer.trailing_comment(edit self, edit lines: List<Text>) {
  if @rng.below(4) == 0 { lines.push(@comment()) }
}

// Follows an item's last token, or its opening brace. An extra semicolon changes nothing.
fn Writer.end_item(edit self, edit lines: List<Text>) {
  @name_line = none
  if @name_comment.take() is some(said) { lines.push(said) }
  if @rng.below(8) == 0 { @add(";") }
  @trailing_comment(edit lines)
}

// Returns an item's annotations, and the lines of its comment so far.
fn Writer.preface(edit self) -> (List<Annotation>, List<Text>) {
  var annotations = List<Annotation>(), lines = List<Text>()
  if @rng.below(3) == 0 {
    @end_line()
    if @rng.below(2) == 0 {
      _ = @comment()
      @end_line()
    }

    for _ in 0..@rng.below(3) { lines.push(@comment()) }
  }

  if @rng.below(5) == 0 {
    @puts(["@"])
    position = @put(".one.two.flag")
    annotations.push(Annotation { definition: @plans.size, value: none, position })
    @trailing_comment(edit lines)
  }

  if @rng.below(5) == 0 and @value(copy @note_type) is some((text, value)) {
    @puts(["@"])
    position = @put("one.two.note")
    @puts(["(", text, ")"])
    annotations.push(Annotation { definition: @plans.size + 1, value, position })
  }

  (annotations, lines)
}

fn Writer.value(edit self, wanted: Type) -> (Text, Value)? {
  written = drawn_values.draw_value(edit @rng, wanted, @plans, 1_000, 2)
  (drawn_values.written_text(written), try drawn_values.meaning(written, wanted, @plans))
}

fn Writer.file(edit self, source: Size) {
  @drawn.texts.push(pick(edit @rng, ["", "\u{feff}"]))
  @position = Position { source, line: 1, column: 1 }
  @line_end = pick(edit @rng, ["\n", "\r\n", "\r"])
  var file = File { name: "{source}", namespace: namespaces[source], annotations: [], comment: "" }
  if not file.namespace.is_empty() {
    (annotations, above) = @preface()
    var lines = above
    @puts(["namespace"])
    _ = @put_name(file.namespace)
    @puts([";"])
    @end_item(edit lines)
    file = File { ..file, annotations, comment: lines.join("\n") }
  }

  @drawn.files.push(file)
  while @is_next(Home { source, parent: none }) { @declaration() }
}

fn Writer.is_next(self, home: Home) -> Bool { @homes.get(@drawn.definitions.size) == home }

// Writes as far as a declaration's name, and adds a definition for the caller to fill in.
fn Writer.begin(edit self, keyword: Str, name: Str, edit lines: List<Text>) -> Size {
  (annotations, above) = @preface()
  lines = above
  @puts([keyword])
  position = @put_name(name)
  id = @drawn.definitions.size
  @drawn.definitions.push(Definition {
    name,
    parent: @homes.get(id)?.parent,
    parameters: [],
    body: :annotation(none),
    reserved: [],
    reserved_names: [],
    annotations,
    comment: "",
    position,
  })

  id
}

fn Writer.annotation_declaration(edit self, name: Str, taken: Type?) {
  var lines = List<Text>()
  id = @begin("annotation", name, edit lines)
  if taken is some(held) { @puts([":", worlds.type_text(held, @names)]) }
  @puts([";"])
  @end_item(edit lines)
  @drawn.definitions[id].body = :annotation(taken)
  @drawn.definitions[id].comment = lines.join("\n")
}

fn Writer.declaration(edit self) {
  plan = @plans[@drawn.definitions.size]
  var lines = List<Text>(), fields = List<Field>(), cases = List<Case>()
  id = @begin(plan.kind.name, "D{@drawn.definitions.size}", edit lines)
  parameters = List.filled_by(plan.parameter_count, place => "P{place}")
  if not parameters.is_empty() { @puts([worlds.in_angles(parameters)]) }
  @puts(["\{"])
  @end_item(edit lines)

  inside = Home { source: @position.source, parent: id }
  for at, member in plan.members {
    if @is_next(inside) and @rng.below(2) == 0 { @declaration() }
    if @rng.below(3) == 0 { @reservations(id) }
    (case, default) = @member(at, member, plan.kind is :record)
    Case { number, name, annotations, comment, position, .. } = case
    if member is some(field_type) {
      fields.push(Field { number, name, field_type, default, annotations, comment, position })
    }

    cases.push(case)
  }

  while @is_next(inside) { @declaration() }
  is_on_one_line = @put("}").line == @drawn.definitions[id].position.line
  var after = List<Text>()
  @end_item(edit after)
  if is_on_one_line { lines.append(after) }
  body: Body = match plan.kind {
    :record => :record(fields)
    :variant => :variant(cases)
    :enum => :enum(cases)
  }

  edit definition = @drawn.definitions[id]
  definition = Definition { ..definition, parameters, body, comment: lines.join("\n") }
}

// A member's number ends in 0, and they don't come in order.
fn Writer.member(edit self, at: Int, payload: Type?, is_field: Bool) -> (Case, Value?) {
  (annotations, above) = @preface()
  var lines = above, default: Value? = none
  number = 100 * @rng.below(5) + 10 * at
  written: Text = pick(edit @rng, ["{number}", "0{number}", "0x{number.hex(1)}"])
  @puts([written])
  position = @put_name("m{at}")
  if payload is some(held) {
    @puts([":", worlds.type_text(held, @names)])

    // Drawn values leave out lists and optionals, so no default of theirs may lead to another.
    if is_field and held is :list(_, none) {
      @puts(["=", "[", "]"])
      default = :list([])
    } else if is_field and held is not :optional(_) and @value(held) is some((text, value)) {
      @puts(["=", text])
      default = value
    }
  }

  @puts([";"])
  @end_item(edit lines)
  (
    Case { number, name: "m{at}", payload, annotations, comment: lines.join("\n"), position },
    default,
  )
}

fn Writer.reservations(edit self, id: Size) {
  for index in 0..1 + @rng.below(4) {
    @puts([if index == 0 { "reserved" } else { "," }])
    start = 10 * @rng.below(50) + 1
    if @rng.below(3) == 0 {
      @puts(["\"old{start}\""])
      @drawn.definitions[id].reserved_names.push("old{start}")
      continue
    }

    (first, last) =
      pick(edit @rng, [(start, start), (start, start + 8), (start + 500, Int.max_value())])
    position = @put("{first}")
    if last != first {
      @puts(["to", if last == Int.max_value() { "max" } else { "{last}" }])
    }

    @drawn.definitions[id].reserved.push(NumberRange { first, last, position })
  }

  @puts([";"])
}

test "every part of the model is what the texts say, whatever their layout" (seeds: [u64; 10]) {
  for seed in seeds {
    drawn = draw_schema(seed)
    schema = schemanote.parse(sources_of(drawn.texts))
    expect schema.files == drawn.files
    expect schema.definitions == drawn.definitions
  }
}
