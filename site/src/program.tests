import ./helpers { program_of }

test "a late entry takes no printed number" {
  var printed = program_of("BW")
  late = printed.add("Latecomers", :walkers, is_late_entry: true)
  last = printed.add("Prince", :float(false))
  expect printed.label(1) == "No. 1 Band 1"
  expect printed.label(late) == "Latecomers"
  expect printed.label(last) == "No. 3 Prince"
}
