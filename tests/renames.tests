import schemanote { BadRename, Rename }
import ./helpers { break_lines, comparison_of, rename }

const shop = `namespace shop; record Order { 1 lines: list<Line>; record Line { 1 sku: text; } }`
const store = `namespace store; record Order { 1 lines: list<Item>; } record Item { 1 sku: text; }`

// Returns "OLD>NEW problem: message".
fn refusal(old_text: Str, renames: [Rename]) -> Text {
  _ = comparison_of(old_text, each(store, ""), renames) catch BadRename(bad) {
    return "{bad.rename.old_name}>{bad.rename.new_name} {bad.problem.name}: {bad}"
  }

  "accepted"
}

test "without renames, the types of a renamed namespace are gone" {
  expect break_lines(shop, store) == [
    "old:1:24: the new version has no type for `shop.Order`, which hurts old data",
    "old:1:60: the new version has no type for `shop.Order.Line`, which hurts old data",
  ]
}

test "a rename carries along what's inside" {
  expect break_lines(shop, shop.replace("shop", "a.b"), [rename("shop", "a.b")]) == []
  expect break_lines(shop, shop.replace("Order", "Sale"), [rename("shop.Order", "shop.Sale")]) == []
}

test "a use of a type with no partner is a break too" {
  expect break_lines(shop, store, [rename("shop", "store")]) == [
    "new:1:35: field 1 `lines` of `store.Order` changes from `list<shop.Order.Line>` to `list<store.Item>`, which hurts old data and old readers (see old:1:34)",
    "old:1:60: the new version has no type for `shop.Order.Line`, which hurts old data",
  ]
}

test "the longest rename that fits applies, in either order" {
  renames = [rename("shop", "store"), rename("shop.Order.Line", "store.Item")]
  expect break_lines(shop, store, each(copy renames[..], renames.reversed())) == []
}

test "a rename fits only whole parts of an old type's name" {
  name = each("sho", "shop.Ord", "hop", "Order", "shop.", "shop.Order.lines", "store", "..shop")
  expect refusal(shop, [rename(name, "store")])
    == "{name}>store fits_no_type: the rename of `{name}` to `store` fits no old type"
}

test "a rename doesn't fit an annotation, a parameter or a namespace with no types" {
  (text, name) = each(
    (`annotation a; record B {}`, "a"),
    (`record A<T> {}`, "A.T"),
    (`namespace a; annotation b;`, "a"),
    (`namespace a;`, "a"),
    ("", ""),
  )

  expect refusal(text, [rename(name, "c")]).starts_with("{name}>c fits_no_type")
}

test "an old name can't be repeated, even with the same new one" {
  (again, to) = (each("shop", ".shop"), each("market", "store"))
  expect refusal(shop, [rename("shop", "store"), rename(again, to)])
    == "{again}>{to} repeated: the rename of `{again}` to `{to}` repeats another's old name"
}

test "two old types can't get one name, whether or not the new version has it" {
  expect refusal(shop, [rename("shop", "store"), rename("shop.Order.Line", "store.Order")])
    == "shop.Order.Line>store.Order shared_name: the rename of `shop.Order.Line` to `store.Order`, with the rename of `shop` to `store`, gives `shop.Order` and `shop.Order.Line` one name"
}

test "a type can't take the name of one that isn't renamed" {
  (from, to) = each(("A", "B"), ("B", "A"))
  expect refusal(`record A {} record B {}`, [rename(from, to)])
    == "{from}>{to} shared_name: the rename of `{from}` to `{to}` gives `A` and `B` one name"
}

test "renames apply to old names only" {
  (before, swapped) = (`record A {} enum B { 0 b; }`, `record B {} enum A { 0 b; }`)
  expect break_lines(before, swapped, [rename("A", "B"), rename("B", "A")]) == []
  expect break_lines(before, `record B {} enum C { 0 b; }`, [rename("A", "B"), rename("B", "C")])
    == []
}

test "a type can take the name that an annotation had" {
  expect break_lines(`record A {} annotation B;`, `record B {}`, [rename("A", "B")]) == []
}

test "a rename that a longer one always overrides still fits" {
  renames = [rename("a", "nowhere"), rename("a.B", "C")]
  expect break_lines(`namespace a; record B {}`, `record C {}`, renames) == []
}

test "a renamed type doesn't pair with one that has its old name" {
  expect break_lines(`record A {}`, `record A {}`, [rename("A", each("B", "", "A.", "..A"))])
    == ["old:1:8: the new version has no type for `A`, which hurts old data"]
}

test "the empty name is the outermost scope, and a name may have a leading dot" {
  (bare, inside, dot) = (`record A {}`, `namespace n; record A {}`, each("", "."))
  expect break_lines(bare, inside, [rename(dot, "{dot}n")]) == []
  expect break_lines(inside, bare, [rename("{dot}n", dot)]) == []
}
