// Damages drawn schemas, which have several texts, every kind of line break and wide characters.

import random { Rng }
import schemanote { Position, Schema }
import ./drawn_schemas
import ./helpers { pick, sources_of }

const marks = " \n\r\u{0}é😀\u{feff}\"\\/\{}()[]<>;,:.=?@-0"
const words = `\u{ // -1 1e 0x none D0 m0 P0 list record enum annotation namespace reserved to`

fn scrap(edit rng: Rng) -> Text {
  match rng.below(6) {
    0 => ""
    1 => pick(edit rng, words.words().map(word => copy word))
    2 => " {pick(edit rng, words.words().map(word => copy word))} "
    else => "{pick(edit rng, marks.char_list())}"
  }
}

// Replaces a run of characters with a scrap, or with a run from elsewhere in the text.
fn damaged(edit rng: Rng, text: Str) -> Text {
  before = text.first_chars(rng.below(text.char_count() + 1))
  rest = text[before.size..]
  removed = rest.first_chars(pick(edit rng, [0, 0, 1, 1, 2, 8, 40, 10_000]))
  elsewhere = text[text.first_chars(rng.below(text.char_count() + 1)).size..]
  added = if rng.below(4) == 0 {
    copy elsewhere.first_chars(rng.below(60))
  } else {
    scrap(edit rng)
  }

  "{before}{added}{rest[removed.size..]}"
}

fn is_in(texts: [Text], position: Position) -> Bool {
  text = texts[position.source].trim_prefix("\u{feff}").replace("\r\n", "\n").replace("\r", "\n")
  text.split('\n').get(position.line - 1) is some(line)
    and 1 <= position.column <= line.char_count() + 1
}

// Does what a generator would, which follows every link.
fn write_out(schema: Schema) {
  for id, definition in schema.definitions {
    expect schema.find(schema.full_name(id)) == id
    for annotation in definition.annotations {
      expect schema.definitions[annotation.definition].body is :annotation(_)
      if annotation.value is some(value) { expect not schema.value_text(value).is_empty() }
    }

    :record(fields) = definition.body else continue
    for field in fields {
      expect not schema.type_text(id, field.field_type).is_empty()
      if field.default is some(value) { expect not schema.value_text(value).is_empty() }
    }
  }
}

fn check_texts(texts: [Text]) {
  schema = schemanote.parse(sources_of(texts)) catch refused {
    found = refused.mistakes
    expect not found.is_empty() and found.map(mistake => mistake.position).is_sorted()
    for at, mistake in found {
      expect is_in(texts, mistake.position) and mistake.related.all(other => is_in(texts, other))
      expect not found[..at].has(mistake)
    }

    // A terminal may show these, so no control character comes through from the text.
    lines = "{refused}".split('\n').list().map(line => copy line)
    expect lines.size == found.size
    expect lines.all(line => not line.chars.any(char => char.is_unsafe_to_print()))
    return
  }

  write_out(schema)
}

test "damaged texts give a schema that can be walked, or distinct mistakes at real places" (
  seed: u64,
) {
  var rng = random.new(seed)
  whole = drawn_schemas.draw_schema(seed).texts
  for _ in 0..30 {
    var texts = copy whole
    for _ in 0..pick(edit rng, [1, 1, 2, 3, 8]) {
      at = rng.below(texts.size)
      texts[at] = damaged(edit rng, texts[at])
    }

    check_texts(texts)
  }
}

test "a text that's at every limit of nesting at once is read and written out" {
  deep_type = "{"list<".repeat(99)}u8{">".repeat(99)}"
  schema = schemanote.parse(sources_of([
    """
      namespace a{".a".repeat(99)};
      variant Nest<T> \{ 1 leaf: T; 2 deeper: Nest<T?>; }
      {"record R \{".repeat(100)}
      1 lists: {deep_type} = {"[".repeat(99)}7{"]".repeat(99)};
      2 cases: Nest<u8> = {".deeper(".repeat(98)}.leaf(7){")".repeat(98)};
      {"}".repeat(100)}
      """,
  ]))

  write_out(schema)
  expect schema.full_name(100) == "a{".a".repeat(99)}{".R".repeat(100)}"
}
