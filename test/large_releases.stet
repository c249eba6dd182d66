// Compares large and hostile versions. Any step that's quadratic would take minutes.

import schemanote { Rename, Source }

const count = 100_000

fn each_of(write: fn(Int) -> Text) -> Text { List.filled_by(count, write).join("\n") }

fn check(name: Str, old_text: Str, new_text: Str, break_count: Int, renames: [Rename] = []) {
  start = Clock.monotonic()
  earlier = schemanote.parse([Source { name: "old", text: old_text }])
  later = schemanote.parse([Source { name: "new", text: new_text }])
  parsed = Clock.monotonic()
  comparison = schemanote.compare(earlier, later, renames)
  Console.print("{name}: parsed in {parsed - start}, and compared in {Clock.monotonic() - parsed}")
  lines = "{comparison}".lines().map(line => line.size)
  if lines.size != break_count { panic("the number of breaks is wrong") }
  if lines.any(size => size > 1_000) { panic("a message is too long") }
}

fn chain(prefix: Str, members: Str) -> Text {
  each_of(n => "record {prefix}{n} \{ 1 next: Box<{prefix}{n + 1}>; {members} }")
    + "record Box<T> \{ 1 value: T; } record {prefix}{count} \{}"
}

fn main() {
  members = `2 back: list<u8> = []; 3 name: text = "r"; reserved 10 to 20;`
  records = chain("R", members)
  check("a chain of records", records, records, 0)
  check(
    "four breaks in each",
    records,
    chain("R", "2 back: list<i8>; reserved 11 to 20;"),
    4 * count,
  )
  check(
    "a rename for each",
    records,
    chain("S", members),
    0,
    List.filled_by(count + 1, n => Rename { old_name: "R{n}", new_name: "S{n}" }),
  )

  check(
    "one wide record, renumbered",
    "record A \{ {each_of(n => "{n} f{n}: u8;")} }",
    "record A \{ {each_of(n => "{count - 1 - n} f{n}: u8;")} }",
    count,
  )
  check(
    "every field moved to a new number",
    "record A \{ {each_of(n => "{n} f{n}: u8?;")} }",
    "record A \{ reserved 0 to {count - 1}; {each_of(n => "{count + n} f{n}: u8?;")} }",
    count,
  )
  check(
    "every field removed among many reservations",
    "record A \{ {each_of(n => "{3 * n} f{n}: u8?; reserved {3 * n + 1};")} }",
    "record A \{ {each_of(n => "reserved {3 * (count - 1 - n)};")} }",
    count,
  )
  check(
    "reservations that all overlap",
    "record A \{ {each_of(n => "reserved {n} to max;")} }",
    "record A \{ {each_of(n => "reserved {2 * n};")} }",
    count,
  )

  long = "a".repeat(10 * count)
  check(
    "a long namespace in every message",
    "namespace {long}; {each_of(n => "record R{n} \{ 1 r: R{n}?; }")}",
    "namespace b{long}; {each_of(n => "record R{n} \{ 1 r: list<R{n}>; }")}",
    count,
    [Rename { old_name: long, new_name: "b{long}" }],
  )

  deep = "namespace {"a.".repeat(98)}a; {"record B \{".repeat(98)}"
  check(
    "types that are nested deep",
    "{deep} {each_of(n => "record R{n} \{}")} {"}".repeat(98)}",
    "{deep} {"}".repeat(98)}",
    count,
  )
}
