# Reviews

## 2027-01-08, at 14f3531
I found two small bugs. In each, the schema is rightly refused, but one mistake hides another. I saw
no bad schema accepted, no good one refused, no wrong break and no panic.

### What I tried
All of it went through a caller that isn't committed.
- 30,000 generated schemas of generic records and variants with lists that have lengths, each in two
  orders, against a model of my own. The verdicts agreed, the order made no difference, mending the
  listed fields was always enough, and no mistake about an endless type was needless.
- 30,000 generated pairs of versions, with moved names, lengths, defaults and reservations, against
  a model of README.md's table. The breaks' numbers, harms and order all agreed.
- Nesting 99, 100 and 101 deep, floats at their limits and with a million digits, escapes, map keys
  that look alike, keywords as names, long names, comments, CR LF, the same text twice, other
  languages' syntax, and pairs of mistakes.
- Sixteen large inputs, such as 100,000 texts, renames, moved fields, endless types or unclosed
  records. Each took under half a second.

### Bugs
Both go against SPEC.md's "every independent mistake in one pass" and rule 5 in NOTES.md, and none
of the exceptions in NOTES.md covers them.

1. **A hyphen in a field's or a case's name hides unknown names elsewhere, even in other texts.**
   - Input: `record A { 1 date-added: u32; } record B { 1 born: date; }`
   - Right answer: two mistakes, the bad name at 1:14 and the unknown type `date` at 1:52. A field's
     name never declares a type, so no mending of the first can cure the second.
   - It gave only the first. With `date_added` it gives the second, and with `day-added` both.
   - Likewise, `enum Kind { 0 string-list; }` in one text hides both unknown names in another that
     says `namespace other; record B { 1 a: string; @string 2 b: u8; }`.
2. **A map's bad key isn't reported if its type has another mistake.**
   - Input: `record A { 1 m: map<list<int, 2>, text>; }`
   - Right answer: two mistakes, the key at 1:21 and the unknown `int` at 1:26. No list can be a key,
     whatever its items are.
   - It gave only the second. The first comes once `int` is mended to `i32`.
   - The key's mistake is also missing for `map<list<u8, 0>, u8>`, `map<string?, u8>` and
     `map<f32, 3>`. Of the last, NOTES.md says that the type's arguments are still checked.

### Gaps for the owner to decide
These follow the rules as they're written, but could hurt a user. I saw each of them.
- **A field can move over two releases with no break.** Go from `record A { 1 n: u8 = 0; }` to
  `record A { reserved 1, "n"; }`, and then to `record A { 2 n: u8 = 0; reserved 1; }`. Neither step
  has a break, though the first version against the last has break 5, and its stored `n` is read as
  0. Reserving the name doesn't help, since dropping a reserved name isn't a break. Should it be?
- **A changed default changes what older data means.** Go from `record A {}` to
  `record A { 1 paid: bool = false; }`, and then to `= true`. There's no break, and what the first
  release stored turns from unpaid to paid. Should that hurt history, as losing a default does?
- **Reusing a number looks like a rename.** From `enum S { 0 open; 1 paid; }` to
  `enum S { 0 open; 1 refunded; }` there's no break, and each stored `paid` is read as `refunded`.
- **A stray brace or semicolon hides mistakes or adds false ones.**
  `record A { 1 a: u8 { ; 2 b: u8 = 300; 3 c: Nope; }` is told of neither the 300 nor `Nope`. A
  length written as `list<u8; 3>` gets a second mistake, "expected a name, but found `>`".
- **Recursion through a list with a length** is refused, as in `record A { 1 a: list<A, 2>; }`.
  That's the open question in NOTES.md. I think refusing is right, since the type has no finite
  value.
