# Notes

## Open questions about the spec
SPEC.md gives no grammar, so the notation is this package's own. These choices are the ones that
the owner is most likely to want another way.
- **Do texts import each other?** Here they don't. All the texts of one call see each other's names.
- **Can a nested type use its outer type's parameters?** Here it can't, and trying to is a mistake.
  So `Outer.Inner` means one type wherever it's written.
- **Are annotations free-form?** Here they're declared and typed, so a misspelled one is caught.
- **Is an empty enum or variant allowed?** Here it's refused, since it has no value at all.
- **How far does "every independent mistake" go after a stray brace?** Here the parser guesses, and
  a `{` that's never closed can hide the mistakes in the rest of its declaration, or of its text if
  it's outside any. A stray `}` or `;` inside a field can add false ones. The text is still refused.
  Relying on indentation more would help, but would mislead on texts that aren't indented.
- **Is a default with a bad value also checked for never ending?** Here it isn't, so in
  `record A { 1 next: A? = {n: 300}; 2 n: u8 = 0; }` that's only reported once the 300 is mended.
  Reporting both would take following values that are partly wrong.

## Rules that must always hold
1. Every type that I name in an accepted schema is exactly one definition, and it's the nearest one.
2. No two of my fields or cases share a number, and none uses a number that I reserved.
3. Every type in an accepted schema has a finite value, and no type that has one is called endless.
4. Every default that my generator gets is a finite value of its field's type.
5. I'm told of all my independent mistakes at once, each at its place, and of none that only
   follows from another.
6. No text crashes the program that reads it.

## Other rules that a user would notice
- A name is ASCII letters, digits and underscores, and doesn't start with a digit. Case matters.
  One that goes on with a hyphen or another alphabet's letter is one mistake wherever it's written.
- A keyword can be a name. A built-in type's name can be a field's or a namespace's, but can't be
  declared as a type, a type parameter or an annotation.
- Types, annotations, type parameters and namespaces share the names of a scope. Fields and cases
  have their own. Several texts may have the same namespace.
- An integer is decimal, even with leading zeros, or hex after `0x`.
- A float is written in decimal and rounded to the nearest value, which may be zero. One that's too
  large is refused, and there's no way to write infinity or NaN.
- Reserved ranges may overlap. One that runs backward is refused.
- A field whose type is a parameter can't have a default, apart from such as `none` or `[]`. A value
  has to give that field, even if the argument is an optional.
- A map's value can't repeat a key, nor a record's a field, and an item can't repeat an annotation.
- An annotation on a declaration is looked up outside that declaration.
- An item's line is the one with its name. A comment after its `;`, or after a declaration's `{`, is
  attached too. One after a `}` only is if the declaration is on one line. Any other comment inside
  an item, as among the lines of a long value, is dropped.
- An extra `;` between items is ignored.
- LF, CR LF and CR each end a line. A tab is one column, and a leading byte-order mark is ignored.
- After a syntax mistake, the rest of that one field, case or line of reservations isn't checked.
- A field whose type has a mistake isn't checked for its default or for being finite.
- Types that have to hold each other are one mistake, which lists the fields that take part. A type
  that's only endless because it holds one of them isn't reported, even if it holds it through a
  generic type. One that would still be endless once the listed fields are mended is.
- If `max_steps` runs out, the endless types that haven't been reported by then aren't.
- A message cuts a name that's declared elsewhere at 200 bytes.
