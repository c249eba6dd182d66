import ./helpers { break_kinds, break_lines, comparison_of }

fn dropped(was: Str, now: Str) -> List<Text> {
  comparison_of("record A \{ {was} }", "record A \{ {now} }").breaks
    .map(found => copy found.message.trim_prefix("`A` no longer reserves "))
}

expect break_kinds(`enum E { 0 a; 1 b; }`, `enum E { 0 a; reserved 2 to max, "b"; }`)
  == ["removed_case: old data", "unreserved_number: history"]

test "reservations shrink, and a type gains a parameter" {
  expect break_lines(
    `record A { reserved 3 to 5, 6, 100 to max; 1 b: Box<u8>; } record Box<T> { 1 v: T; }`,
    `record A { reserved 3, 200 to max; 1 b: Box<text, u8>; 5 x: bool = false; } record Box<T, U> { 2 w: U; }`,
  )
    == [
      "new:1:8: `A` no longer reserves 4 to 6, which hurts history (see old:1:8)",
      "new:1:8: `A` no longer reserves 100 to 199, which hurts history (see old:1:8)",
      "new:1:84: `Box` changes from a record with 1 type parameter to a record with 2 type parameters, which hurts old data and old readers (see old:1:67)",
    ]
}

test "a run is ordered by its first number, after a member's break at that number" {
  expect comparison_of(`enum E { 0 a; reserved 4 to 6, 8; }`, `enum E { 8 c; 5 b; 0 a; }`).breaks
      .map(found => (found.kind, found.number, found.new_position?.column))
    == [
      (:dropped_reservation, 4, 6),
      (:added_case, 5, 17),
      (:added_case, 8, 12),
      (:dropped_reservation, 8, 6),
    ]
}

test "runs reach both ends of the numbers" {
  (last, next_to_last) = (Int.max_value(), Int.max_value() - 1)
  expect dropped("reserved 0 to max;", "") == ["0 to max"]
  expect dropped("reserved 0 to max;", "reserved 1 to {next_to_last};") == ["0", "{last}"]
  expect dropped("reserved {last}, 0 to {next_to_last};", "") == ["0 to max"]
  expect dropped("reserved 0 to max, 5 to max;", "reserved {last}, 0;") == ["1 to {next_to_last}"]
  expect dropped("reserved 0 to max; ", "reserved {last}, 0 to {next_to_last};") == []
  expect dropped("0 a: u8?; {last} b: u8?;", "reserved 0 to max;") == []
}

type Small = Int where 0 <= it <= 12

fn reserving(ranges: [(Small, Small)]) -> Text {
  ranges.map(((a, b)) => "reserved {min(a, b)} to {max(a, b)};").join(" ")
}

fn covers(ranges: [(Small, Small)], number: Int) -> Bool {
  ranges.any(((a, b)) => min(a, b) <= number <= max(a, b))
}

test "the runs are those that trying each number finds" (
  was: List<(Small, Small)>,
  now: List<(Small, Small)>,
) {
  is_dropped = List.filled_by(14, number => covers(was, number) and not covers(now, number))
  var expected = List<Text>(), first = 0
  for number in 0..13 {
    if not is_dropped[number] {
      first = number + 1
    } else if not is_dropped[number + 1] {
      expected.push(if first == number { "{first}" } else { "{first} to {number}" })
    }
  }

  expect dropped(reserving(was), reserving(now)) == expected
}
