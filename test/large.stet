// Runs large and hostile schemas through the package. Any step that's quadratic would take minutes.

import schemanote { Source }

const count = 100_000

fn each_of(write: fn(Int) -> Text) -> Text { List.filled_by(count, write).join("\n") }

fn check(name: Str, text: Str, mistake_count: Int) {
  start = Clock.monotonic()
  var found = 0
  _ = schemanote.parse([Source { name, text }]) catch refused { found = "{refused}".lines().size }
  Console.print("{name}: {text.size.with_commas()} bytes in {Clock.monotonic() - start}")
  if found != mistake_count { panic("the number of mistakes is wrong") }
}

fn main() {
  check(
    "a chain of records",
    each_of(n => """
      // Record {n}.
      @tag({n})
      record R{n} \{
        reserved 10 to 20;
        1 next: Box<R{n + 1}>;
        2 back: list<R0> = [];
        3 name: text = "r{n}";
      }
      """)
      + "annotation tag: u32; record Box<T> \{ 1 value: T; } record R{count} \{}",
    0,
  )

  check(
    "one wide record",
    "record A \{ {each_of(n => "{2 * n} f{n}: u8; reserved {2 * n + 1};")} }",
    0,
  )
  check("one long cycle", each_of(n => "record R{n} \{ 1 next: R{(n + 1) % count}; }"), 1)
  check(
    "a chain of knots",
    each_of(n => "record R{n} \{ 1 own: R{n}; 2 next: R{min(n + 1, count - 1)}; }"),
    count,
  )
  check(
    "a cycle through a chain of generic types",
    each_of(n => "record R{n}<T> \{ 1 next: R{n + 1}<T>; }")
      + "record R{count}<T> \{ 1 t: T; } record A \{ 1 a: R0<A>; }",
    1,
  )
  check(
    "one long cycle through lists with lengths",
    each_of(n => "record R{n} \{ 1 next: list<list<R{(n + 1) % count}, 4294967295>, 2>; }"),
    1,
  )
  check(
    "a long list with its length",
    "record A \{ 1 a: list<list<u8, 2>, {count}> = [{"[1, 2],".repeat(count)}]; }",
    0,
  )
  check(
    "values that are far too short",
    "record A \{ {each_of(n => "{n} f{n}: list<u8, 4294967295> = [1];")} }",
    count,
  )

  // Each mistake takes about 700,000 steps to find, and the last says that the steps ran out.
  check(
    "a knot that sheds one mistake at a time",
    each_of(
      n => "variant V{n} \{ 1 a: K{n}; 2 b: Hub; } record K{n + 1} \{ 1 k: K{n + 1}; 2 v: V{n}; }"
    ) + "record K0 \{ 1 k: K0; } record Hub \{ {each_of(n => "{n} k{n}: K{n + 1};")} }",
    16,
  )
  check(
    "defaults that all need each other",
    "record A \{ {each_of(n => "{n} f{n}: A? = \{};")} }",
    1,
  )
  check(
    "values that lack every field",
    "record A \{ {each_of(n => "{n} f{n}: list<B> = [\{}];")} } record B \{ {each_of(n => "{n} f{n}: u8;")} }",
    count,
  )
  check("one line of mistakes", "record A \{ {"1 é; ".repeat(count)} }", count)
  check(
    "a long name in every message",
    "record A \{ 0 {"a".repeat(count)}: u8; {each_of(n => "0 f{n}: u8;")} }",
    count,
  )
  check("annotations before a mistake", "record A \{\n{"@a([.c(1), \{}])\n".repeat(count)}!}", 1)
  check("one line of broken annotations", "@a(1, 2) @\{} ".repeat(count), 2 * count)
  check("one line of unclosed annotations", "@a(; ".repeat(count), count)
  check("names in doubt", "record A \{ {each_of(n => "{n} text f{n};")} }", count)
  check("a name of many words", "record A \{ 1 {"record ".repeat(count)}; }", 1)
  check(
    "values that give a repeated name",
    "record A \{ {each_of(n => "{n + 1} x: list<A> = [\{x: []}];")} 0 y: u8; }",
    2 * count - 1,
  )
  check("nesting with no end", "record A \{".repeat(count), 1)

  parameters = List.filled_by(40, n => "P{n}")
  check(
    "a type that shuffles its parameters",
    """
      variant S<{parameters.join(",")}> \{
        1 turn: S<{(parameters[1..] + parameters[..1]).join(",")}>;
        2 swap: S<P1, P0, {parameters[2..].join(",")}>;
        3 stop: A;
      }
      record A \{ 1 s: S<{"A, u8, ".repeat(20)}>; }
      """,
    1,
  )
}
