# Notes

## Open questions about the spec
SPEC.md gives no grammar, so the notation is this package's own. These choices are the ones that
the owner is most likely to want another way.
- **Do texts import each other?** Here they don't. All the texts of one call see each other's names.
- **Can a nested type use its outer type's parameters?** Here it can't, and trying to is a mistake.
  So `Outer.Inner` means one type wherever it's written.
- **Are annotations free-form?** Here they're declared and typed, so a misspelled one is caught.
- **Is an empty enum or variant allowed?** Here it's refused, since it has no value at all.

## Rules that must always hold
1. Every type that I name in an accepted schema is exactly one definition, and it's the nearest one.
2. No two of my fields or cases share a number, and none uses a number that I reserved.
3. Every type in an accepted schema has a finite value, and no type that has one is called endless.
4. Every default that my generator gets is a finite value of its field's type.
5. I'm told of all my independent mistakes at once, each at its place, and of none that only
   follows from another.
6. No text crashes the program that reads it.
