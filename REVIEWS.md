# Reviews

## 2027-01-08, at 14f3531
I found two small bugs. In each, the schema is rightly refused, but one mistake hides another. I saw
no bad schema accepted, no good one refused, no wrong break and no panic.

### What I tried
All of it went through a caller that isn't committed.
- 30,000 generated schemas of generic records and variants with lists that have lengths, each in two
  orders, against a model of my own. The verdicts agreed, the order made no difference, mending the
  listed fields was always enough, and no mistake about an endless type was needless.
- 30,000 generated pairs of versions, with moved names, lengths, defaults and reservations, against
  a model of README.md's table. The breaks' numbers, harms and order all agreed.
- Nesting 99, 100 and 101 deep, floats at their limits and with a million digits, escapes, map keys
  that look alike, keywords as names, long names, comments, CR LF, the same text twice, other
  languages' syntax, and pairs of mistakes.
- Sixteen large inputs, such as 100,000 texts, renames, moved fields, endless types or unclosed
  records. Each took under half a second.

### Bugs
Both go against SPEC.md's "every independent mistake in one pass" and rule 5 in NOTES.md, and none
of the exceptions in NOTES.md covers them.

1. **A hyphen in a field's or a case's name hides unknown names elsewhere, even in other texts.**
   - Input: `record A { 1 date-added: u32; } record B { 1 born: date; }`
   - Right answer: two mistakes, the bad name at 1:14 and the unknown type `date` at 1:52. A field's
     name never declares a type, so no mending of the first can cure the second.
   - It gave only the first. With `date_added` it gives the second, and with `day-added` both.
   - Likewise, `enum Kind { 0 string-list; }` in one text hides both unknown names in another that
     says `namespace other; record B { 1 a: string; @string 2 b: u8; }`.
2. **A map's bad key isn't reported if its type has another mistake.**
   - Input: `record A { 1 m: map<list<int, 2>, text>; }`
   - Right answer: two mistakes, the key at 1:21 and the unknown `int` at 1:26. No list can be a key,
     whatever its items are.
   - It gave only the second. The first comes once `int` is mended to `i32`.
   - The key's mistake is also missing for `map<list<u8, 0>, u8>`, `map<string?, u8>` and
     `map<f32, 3>`. Of the last, NOTES.md says that the type's arguments are still checked.

### Gaps for the owner to decide
These follow the rules as they're written, but could hurt a user. I saw each of them.
- **A field can move over two releases with no break.** Go from `record A { 1 n: u8 = 0; }` to
  `record A { reserved 1, "n"; }`, and then to `record A { 2 n: u8 = 0; reserved 1; }`. Neither step
  has a break, though the first version against the last has break 5, and its stored `n` is read as
  0. Reserving the name doesn't help, since dropping a reserved name isn't a break. Should it be?
- **A changed default changes what older data means.** Go from `record A {}` to
  `record A { 1 paid: bool = false; }`, and then to `= true`. There's no break, and what the first
  release stored turns from unpaid to paid. Should that hurt history, as losing a default does?
- **Reusing a number looks like a rename.** From `enum S { 0 open; 1 paid; }` to
  `enum S { 0 open; 1 refunded; }` there's no break, and each stored `paid` is read as `refunded`.
- **A stray brace or semicolon hides mistakes or adds false ones.**
  `record A { 1 a: u8 { ; 2 b: u8 = 300; 3 c: Nope; }` is told of neither the 300 nor `Nope`. A
  length written as `list<u8; 3>` gets a second mistake, "expected a name, but found `>`".
- **Recursion through a list with a length** is refused, as in `record A { 1 a: list<A, 2>; }`.
  That's the open question in NOTES.md. I think refusing is right, since the type has no finite
  value.

## 2027-01-08, at 82e09ad
A second review of the same code, which looks where the first didn't. I found one bug in README.md's
release check, and five small ones in which mistakes are hidden or made up. In each, the schema is
rightly refused. I saw no wrong verdict, model or break, and no panic. The first review's two bugs
are still open.

### What I tried
All of it went through programs that aren't committed, in a project that used `stet add`.
- Against models of my own, with no difference: 200,000 damaged texts against README.md's grammar,
  60,000 pairs of versions with renames, 30,000 lookups of names, and 30,000 schemas with defaults
  that may never end, in wide records and through generic types.
- 40,000 floats at or beside a tie, against exact rounding. Those, every Unicode character and
  18,000 types also read back the same from `value_text` and `type_text`.
- Comments in twenty layouts, other languages' comments, bad names and annotations, and repeated
  fields that values use.
- 24 large or deep inputs, such as 100,000 values of a record with 100,000 fields, or a ring of as
  many defaults. None took two seconds.
- Both of README.md's programs and the demo. The release check was also given pipes, a link, and
  files that were empty, missing, not UTF-8 or refused.
- I didn't run a JavaScript build, so deep nesting is untried on a browser's smaller stack.

### Bugs
2 to 6 go against rule 5 in NOTES.md, and none of its exceptions covers them. README.md does call
recovery a best effort, which bears on 3 to 6.

1. **README.md's release check prints a refused schema's mistakes on one line, and cuts it short.**
   - Input: the program as written, with an old schema of `record A { 1 id: u32; }`, and a
     new.schema whose `A` has 30 lines from `1 f1: Nope;` to `30 f30: Nope;`.
   - Right answer: 30 lines, as the demo prints. SPEC.md says that authors get every independent
     mistake in one pass, and this is the program that users are told to copy.
   - It printed one line with 20 of the mistakes, joined by the four characters `\x0a`, and ending
     in `new.sche...`. Even four mistakes are joined like that. It did exit with 1.
2. **A repeated field's name makes a value lack a field that it gives, or hides one that it lacks.**
   - Input: `record P { 1 x: u8; 2 y: u8; 3 x: u8; } record B { 1 p: P = {x: 1}; }`
   - Right answer: the repeat at 1:32, and that the value lacks `y`.
   - It gave the repeat, and "this `P` lacks `x` and 1 other field", though `x` is given.
   - With both `x` fields as `u8?`, it gave only the repeat. `y` is missing however that's mended,
     and `x` isn't an unknown field.
3. **A mistake in an annotation loses the declaration or the namespace that's on its line.**
   - Input: `annotation tag: u8; @tag(1, 2) record A { 1 x: Nope; 1 y: u8; }`
   - Right answer: the `,` at 1:27, the unknown `Nope` and the repeated 1. It gives all three if
     `record` starts a new line.
   - It gave only the first, even with the record's fields on lines of their own.
   - Before a namespace, it blames a good text. With
     `@tag(1, 2) namespace n; annotation tag: u8; record A {}` as one text, a second that says
     `record A { 1 a: n.A; }` is told that `A` is already declared and that `n` is unknown. Both go
     once the value is `(1)`.
4. **A type whose name starts with a digit or an accented letter isn't checked at all.**
   - Input: `record 3DPoint { 1 x: flaot; 1 y: f32; }`, or the same named `Élève`.
   - Right answer: the name, the unknown `flaot` and the repeated 1, as for `Point-3D` or `Elève`.
   - It gave only the first.
5. **A word in a `#` or `/* */` comment outside a declaration hides that unknown name in all texts.**
   - Input: `# the date of an order` on a line above `record A {}`, and a second text that says
     `record B { 1 born: date; }`.
   - Right answer: the `#` at 1:1, and the unknown `date` in the second text.
   - It gave only the first. This is like the first review's bug 1, but needs no hyphen.
6. **Fields that start with the same word before a syntax mistake are called repeats.**
   - Input: `record A { 1 text name; 2 text email; }`, with the type first, as in C.
   - Right answer: two mistakes, one for each field.
   - It gave a third at 1:27, "`A` already has a member named `text`", which only follows from them.
   - So do `user.id` with `user.name`, and `café` with `cafés` if the accent is the separate
     character U+0301. The one name `a_नाम` gets two mistakes, where NOTES.md says one.

### Gaps for the owner to decide
These follow the rules as they're written, but could hurt a user. I saw each of them.
- **A finite default can be too large to fill in.** Start with `record L0 { 1 a: u8 = 0; }`, and add
  `record L1 { 1 a: L0 = {}; 2 b: L0 = {}; }` and so on up to `L60`. Those 2.6 KB are accepted, and
  the last record's defaults hold 2^60 numbers. The package never fills them in, but a generator or
  a reader that does would hang. Should README.md's limits say so?
- **A comment reaches the generator with its control characters.** `value_text` escapes them, but a
  comment keeps ESC, NUL, U+2028 and U+202E, and the demo prints an ESC to the terminal. A generator
  that copies a comment after `//` in JavaScript would have its line ended by U+2028. Should such a
  comment be refused, or README.md tell generators to escape it?
- **Only a quoted text's first bad escape is reported.** `"C:\data\logs"` is told of `\d`, and not
  of `\l`. Is that one mistake or two?
