# Notes

## Open questions about the spec
None.

## Rules that must always hold
1. Every type that I name in an accepted schema is exactly one definition, and it's the nearest one.
2. No two of my fields or cases share a number, and none uses a number that I reserved.
3. Every type in an accepted schema has a finite value, and no type that has one is called endless.
4. Every default or annotation's value that my generator gets is a finite value of its type, with
   just as many items in each list as that list's length says.
5. `parse` and README.md's release check tell me of all my independent mistakes at once, each at its
   place, and of none that only follows from another. The only exceptions are below and in
   README.md, and none lets a bad name for a field or a case hide an unknown name in another
   declaration.
6. No text crashes the program that reads it.
7. If no break hurts old data, my new version reads every old value. If none hurts old readers, my
   old version reads every new value of a type that both have.
8. After any series of releases with no break that hurts old data or history, the last reads the
   data of them all.
9. My schema compared with itself has no breaks.

## Other rules that a user would notice
These are the ones that neither SPEC.md nor README.md gives.

### Text and comments
- LF, CR LF and CR each end a line. A tab is one column, and a leading byte-order mark is ignored.
- An extra `;` between items is ignored.
- An item's line is the one with its name. A comment after its `;`, or after a declaration's `{`, is
  attached too. One after a `}` only is if the declaration is on one line. Any other comment inside
  an item, as among the lines of a long value, is dropped.

### Names
- A name is ASCII letters, digits and underscores, and doesn't start with a digit. Case matters.
  One that goes on with a hyphen or another alphabet's letter is one mistake wherever it's written.
  A combining mark after that, as in `a_नाम`, is a second.
- A keyword can be a name. A built-in type's name can be a field's or a namespace's, but can't be
  declared as a type, a type parameter or an annotation.
- Types, annotations, type parameters and namespaces share the names of a scope. Fields and cases
  have their own. Several texts may have the same namespace.
- An annotation on a declaration is looked up outside that declaration.
- A message keeps the first 200 bytes of a name that's declared elsewhere, and a break's message
  keeps the last 200 of a full name or a type parameter.

### Types
- Reserved ranges may overlap. One that runs backward is refused.
- A bad length, or a length on a type that takes none, is one mistake, at that number. The type's
  arguments are still checked, though `map<text, 3>` isn't also told of their count. A length after
  an unknown name is only a mistake if no list could have it, since that may be a misspelled `list`.
- An enum or a variant with no cases is refused, since it has no value at all.
- Types that have to hold each other are one mistake, which lists the fields that take part. A type
  that's only endless because it holds one of them isn't reported, even if it holds it through a
  generic type. One that would still be endless once the listed fields are mended is.
- If `max_steps` runs out, the endless types that haven't been reported by then aren't.

### Values
- An integer is decimal, even with leading zeros, or hex after `0x`.
- A float is written in decimal and rounded to the nearest value, which may be zero. One that's too
  large is refused, and there's no way to write infinity or NaN.
- A quoted text's bad escapes are one mistake, at the first of them.
- A list's value with the wrong count of items is one mistake, at its `[`, which gives both counts.
  Its items are still checked.
- A field whose type is a parameter can't have a default, apart from such as `none` or `[]`. Even if
  the argument is an optional, a value has to give that field, and a reader can't fill it.
- A record's value can't give a field twice.
- A record's value that has fewer unknown fields than missing ones is told of both, and all the
  missing ones are counted. A key that isn't a name is unknown too, and each repeat of an unknown
  key counts.
- A value that gives a repeated name has given every field of that name. One that leaves the name
  out lacks it, once, if the first such field is required.

### After a syntax mistake
- A lone `-`, `+` or `/` after a member's first word puts its name in doubt. A number, a quote and
  any of `{}()[]<>,;:=?@` don't.
- In a body, the words after a skipped number on its line are taken for a member's name, so they
  declare nothing. That includes `1 annotation a;` and `1 A {`, but not a type's whole head, as in
  `1 record A {`.
- After a broken annotation, the next annotation, declaration or namespace is checked, on that line
  as on a new one. Outside its brackets, a member's number ends the annotation as a `;` does, and
  what's there is skipped as the rest of any broken item is. A bracket isn't closed if a line inside
  it starts a declaration.
- A stray `}` or `;` inside a field can add false mistakes.

### Comparing versions
- A removed case doesn't get break 5, even if its name has another number in the new version.
- A declared annotation isn't a type. It's never compared, isn't a type's partner, and doesn't make
  a rename fit.
- A rename's names may have a leading dot. The empty name is the outermost scope, so a rename can
  put types in a namespace or take them out of one.
- A rename that fits a type isn't refused because a longer one applies there, or because the new
  version lacks its new name. Renames apply to old names only, so two types can swap names.
- A refusal names one rename. That's the first that fits no type or repeats an old name, or else the
  later of two that give two types one name.
- A type that changes both its kind and its count of parameters has one break.
- A run of numbers that stop being reserved is ordered by its first number. It's at the type in both
  versions, even if a member now has one of those numbers.
- A break's line starts at its new position, says what it hurts, and points to its old position. If
  it has no new one, it starts at the old.
