import ./helpers { program_of }

expect flags_for(program_of("BWB"), []).is_empty()
expect flags_for(program_of("BWB"), [1, 2, 3]).is_empty()
expect flags_for(program_of("BWB"), [2, 3, 1]) == [:bands_together(3, 1)]
expect flags_for(program_of("BBB"), [1, 2, 3]) == [:bands_together(1, 2), :bands_together(2, 3)]

test "escorts may stand on either side of their float, in any order" {
  expect flags_for(program_of("2F2W"), each([1, 2, 3, 4], [4, 2, 3, 1], [3, 1, 2, 4])).is_empty()
}

test "only the escort that's cut off is flagged" {
  expect flags_for(program_of("2F2W"), [1, 4, 2, 3]) == [:separated(2, 1)]
  expect flags_for(program_of("2F2W"), [1, 2, 4, 3]) == [:separated(2, 3)]
}

test "another float's escort separates them too" {
  expect flags_for(program_of("F1F3"), [1, 4, 2, 3]) == [:separated(3, 4), :separated(1, 2)]
}

test "a float without its escort is flagged, and an escort without its float isn't" {
  expect flags_for(program_of("F1W"), [1, 3]) == [:escort_absent(1, 2)]
  expect flags_for(program_of("F1W"), [3, 2]).is_empty()
}

fn closed_by(closer: Id, letters: Str) -> Program {
  var printed = program_of(letters)
  printed.closer = closer
  printed
}

test "one flag has all that march behind the closing group, but for its own escorts" {
  printed = closed_by(2, "WF2F4")
  expect flags_for(printed, [1, 4, 5, 2, 3]).is_empty() and flags_for(printed, [1, 3]).is_empty()
  expect flags_for(printed, [2, 3, 5, 4, 1]) == [:behind_closer(2, [5, 4, 1])]
}

test "up to three groups behind the closing one are named, and more are counted" {
  (trailing, words): (List<Id>, Str) = each(
    ([2], "No. 2 Band 2 marches"),
    ([3, 2], "No. 3 Band 3 and No. 2 Band 2 march"),
    ([2, 3, 4], "No. 2 Band 2, No. 3 Band 3 and No. 4 Band 4 march"),
    ([2, 3, 4, 5], "4 groups march"),
  )

  expect Flag.behind_closer(1, trailing).sentence(closed_by(1, "FBBBB"))
    == "{words} behind No. 1 Float 1, which closes the parade."
}
