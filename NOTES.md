# Notes

## Open questions about the spec
None.

## Rules that must always hold
1. Every type that I name in an accepted schema is exactly one definition, and it's the nearest one.
2. No two of my fields or cases share a number, and none uses a number that I reserved.
3. Every type in an accepted schema has a finite value, and no type that has one is called endless.
4. Every default that my generator gets is a finite value of its field's type.
5. I'm told of all my independent mistakes at once, each at its place, and of none that only
   follows from another, apart from where the rules below or README.md's limits say otherwise.
6. No text crashes the program that reads it.
7. If no break hurts old data, my new version reads every old value. If none hurts old readers, my
   old version reads every new value of a type that both have.
8. After any series of releases with no break that hurts old data or history, the last reads the
   data of them all.
9. My schema compared with itself has no breaks.
10. Every default or annotation's value that my generator gets has just as many items in each list
    as that list's length says.
11. Every schema that was accepted before lists had lengths is still accepted, and means the same.
12. README.md's release check shows me every mistake of the schema that it refuses.
13. A bad name for a field or a case never hides an unknown name in another declaration.

## Other rules that a user would notice
- Texts don't import each other. All the texts of one call see each other's names.
- A nested type can't use its outer type's parameters, and trying to is a mistake. So `Outer.Inner`
  means one type wherever it's written.
- Annotations are declared and typed, so a misspelled one is a mistake.
- An enum or a variant with no cases is refused, since it has no value at all.
- A name is ASCII letters, digits and underscores, and doesn't start with a digit. Case matters.
  One that goes on with a hyphen or another alphabet's letter is one mistake wherever it's written.
  A combining mark after that, as in `a_नाम`, is a second.
- After a member's first word, a lone `-`, `+` or `/` counts as a character that the notation
  doesn't use. A number, a quote and any of `{}()[]<>,;:=?@` leave the word as the member's name.
- A keyword can be a name. A built-in type's name can be a field's or a namespace's, but can't be
  declared as a type, a type parameter or an annotation.
- Types, annotations, type parameters and namespaces share the names of a scope. Fields and cases
  have their own. Several texts may have the same namespace.
- An integer is decimal, even with leading zeros, or hex after `0x`.
- A float is written in decimal and rounded to the nearest value, which may be zero. One that's too
  large is refused, and there's no way to write infinity or NaN.
- A quoted text's bad escapes are one mistake, at the first of them.
- A list's length is an integer from 1 to 4294967295. Any other number there is one mistake, at that
  number, and so is a length on another type. The type's arguments are still checked. A length after
  an unknown name is only a mistake if no list could have it, since that may be a misspelled `list`.
- A length on another type may stand where its last argument should, so `map<text, 3>` isn't also
  told of its count of arguments.
- A list's value with the wrong count of items is one mistake, at its `[`, which gives both counts.
  Its items are still checked.
- Reserved ranges may overlap. One that runs backward is refused.
- A field whose type is a parameter can't have a default, apart from such as `none` or `[]`. A value
  has to give that field, even if the argument is an optional.
- A map's value can't repeat a key, nor a record's a field, and an item can't repeat an annotation.
- An annotation on a declaration is looked up outside that declaration.
- An item's line is the one with its name. A comment after its `;`, or after a declaration's `{`, is
  attached too. One after a `}` only is if the declaration is on one line. Any other comment inside
  an item, as among the lines of a long value, is dropped.
- An extra `;` between items is ignored.
- LF, CR LF and CR each end a line. A tab is one column, and a leading byte-order mark is ignored.
- After a syntax mistake, the rest of that one field, case or line of reservations isn't checked.
- After a syntax mistake in an annotation whose brackets and quotes are closed, the next annotation,
  declaration or namespace is checked, on that line as on a new one. The item's earlier annotations
  aren't, nor a field or a case that comes next on that line. Outside its brackets, a `;`, a
  member's number or a `#` or `/*` comment ends the annotation, and what's there is skipped as the
  rest of any broken item is. A bracket isn't closed if a line inside it starts a declaration.
- In a body that has a syntax mistake, the words after a number on its line are taken for a member's
  name, so they declare nothing. That includes `1 annotation a;` and `1 A {`, but not a type's whole
  head, as in `1 record A {`.
- After a stray brace the parser guesses where to go on. A `{` that's never closed can hide the
  mistakes in the rest of its declaration, or of its text if it's outside any. A stray `}` or `;`
  inside a field can add false ones. The text is still refused.
- A field whose type has a mistake isn't checked for its default or for being finite.
- A default with a bad value isn't also checked for never ending. So in
  `record A { 1 next: A? = {n: 300}; 2 n: u8 = 0; }` that's only reported once the 300 is mended.
- A record's value that has at least as many unknown fields as missing ones is only told of the
  unknown ones, since each may be a missing one, misspelled. With fewer, it's told of both, and all
  the missing ones are counted. A key that isn't a name is unknown too, and each repeat of an
  unknown key counts.
- A value that gives a repeated name has given every field of that name, and what it gives for it
  isn't checked. One that leaves the name out lacks it, once, if the first such field is required.
- Types that have to hold each other are one mistake, which lists the fields that take part. A type
  that's only endless because it holds one of them isn't reported, even if it holds it through a
  generic type. One that would still be endless once the listed fields are mended is.
- If `max_steps` runs out, the endless types that haven't been reported by then aren't.
- A message cuts a name that's declared elsewhere at 200 bytes.

### Comparing versions
- Data carries the numbers of fields and cases, and no names. A writer stores every field. A reader
  skips an unknown field, fails on an unknown case, and fills a missing field that has a default or
  is declared optional. So it can't fill a `T`, even if the argument is an optional.
- Types pair by full name, after renames, members by number, and parameters by place. The breaks are
  the nine that README.md lists, and nothing else is one.
- A list with a length reads as one with the same length or with none. One with no length never
  reads as one with a length.
- A field that's removed while its name has another number in the new version gets break 5 at its
  old number, as well as its other breaks. An author who means to drop its values uses a new name. A
  removed case doesn't get that break.
- A declared annotation isn't a type. It's never compared, isn't a type's partner, and doesn't make
  a rename fit.
- A rename's names may have a leading dot. The empty name is the outermost scope, so a rename can
  put types in a namespace or take them out of one.
- A rename that fits a type isn't refused because a longer one applies there, or because the new
  version lacks its new name. Renames apply to old names only, so two types can swap names.
- A refusal names one rename. That's the first that fits no type or repeats an old name, or else the
  later of two that give two types one name.
- A type that changes both its kind and its count of parameters has one break.
- A run of numbers that stop being reserved is ordered by its first number. It's at the type in both
  versions, even if a member now has one of those numbers.
- A break's line starts at its new position, if it has one, says what it hurts, and points to its
  old position. Its message keeps the last 200 bytes of a longer full name.
