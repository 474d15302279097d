fn names(crew: Crew) -> Text { crew.runners.map(runner => runner.name).join(", ") }

test "a blank or repeated name is refused, however it's typed" {
  var crew = Crew()
  crew.add(" Jürgen ")
  name = each("", " \u{a0}", "Jürgen", "JÜRGEN ", "Ju\u{308}rgen")
  crew.add(name)
  crew.rename(first_runner, name)
  expect names(crew) == "Runner 1, Jürgen"
}

test "a runner's own name can be mended, and a removed one's can be used for someone else" {
  var crew = Crew()
  crew.add("ben")
  crew.rename(2, "Ben")
  expect names(crew) == "Runner 1, Ben"
  crew.remove(2)
  crew.add("Ben")
  expect crew.runners[1] == Runner { id: 3, name: "Ben" }
}

test "there are 1 to 12 runners" {
  var crew = Crew()
  for number in 2..=13 { crew.add("Runner {number}") }
  expect crew.runners.size == 12
  for id in 1..=12 { crew.remove(id) }
  expect names(crew) == "Runner 12"
}
