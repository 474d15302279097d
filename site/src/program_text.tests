import random { Rng }
import ./sample

fn roles(text: Str) -> List<Role> { read_program("", text).groups.map(group => group.role) }

fn refusal(text: Str) -> Text {
  _ = roles(text) catch problem { return problem.reason }
  "accepted"
}

expect roles(" \n\n").is_empty()

expect roles("A\n\nB; BAND\r\nC; escort\nD; immovable float")
  == [:walkers, :band, :escort(4), :float(true)]

expect roles("A; B\tfloat\nC\tescort of 1\nD\tfloat") == [:float(false), :escort(1), :float(false)]
expect refusal("A; tuba") == "A: “tuba” isn't a kind of group."
expect refusal("A\n; band") == "Group 2 has no name."
expect refusal("A; escort") == "A: there's no float to escort."
expect refusal("A; escort of 1") == "A: No. 1 isn't a float."
expect refusal("A; float\nB; escort\nC; float") == "B: write “escort of 1” or “escort of 3”."

test "a name may have quotation marks, and a note semicolons" {
  printed = read_program("", `KG "Alaaf"; band; Loud; very loud`)
  expect printed.groups[0].name == `KG "Alaaf"` and printed.groups[0].note == "Loud; very loud"
}

test "a program that's written out reads back the same" {
  var printed = copy sample.morning().printed
  printed.add(`"Tünnes"; Schäl`, :escort(5))
  expect read_program(printed.title, write_program(printed)) == printed
}

test "a stray tab, or a line that's typed under a spreadsheet's, costs no group its kind" {
  text = each(
    "A; band\t\nB; immovable float",
    "A; band\nB; immovable float\n\t",
    "A\tband\nB; immovable float",
  )

  expect roles(text) == [:band, :float(true)]
}

test "empty columns aren't read out as a note" {
  expect read_program("", "A;band;;;\nB;;Loud;;").groups.map(group => group.note) == ["", "Loud"]
}

const names: List<Text> = [
  "Pänz",
  "Rote Funken e.V.",
  "Tünnes, Schäl & Co",
  `KG "Alaaf"`,
  `"Jeck" e.V.`,
]

const notes: List<Text> = [
  "",
  "Sing along!",
  "Loud; very loud",
  `Shout "Kamelle" now`,
  `"Alaaf" twice`,
]

const roles_to_draw: List<Role> = [:walkers, :band, :float(false), :float(true), :escort(1)]

fn pick(choices: [Text], edit rng: Rng) -> Text { choices[rng.below(choices.size)] }

fn drawn_program(edit rng: Rng) -> Program {
  var made = Program("")
  made.add(pick(names, edit rng), :float(false))
  for _ in 0..rng.below(6) {
    role = roles_to_draw[rng.below(roles_to_draw.size)]
    made.add(pick(names, edit rng), role, note: pick(notes, edit rng))
  }

  made
}

// A group as someone might type it or copy it from a spreadsheet, padding and all.
fn line_for(printed: Program, id: Int, is_typed: Bool, edit rng: Rng) -> Text {
  group = printed.group(id)
  cells: List<Text> = [group.name, kind_text(printed, group.role), group.note]
  if not is_typed { return cells.join("\t") + pick(["", "\t\t"], edit rng) }
  pick(["", " ", "\t"], edit rng)
    + cells.join(pick([";", "; ", ";\t", " ; "], edit rng))
    + pick(["", " ", "\t", ";;"], edit rng)
}

test "a program reads the same however its lines are separated and padded" {
  for seed in 0..500 {
    var rng = random.new(seed), text = ""
    printed = drawn_program(edit rng)
    for id in printed.ids() {
      text += line_for(printed, id, rng.chance(0.5), edit rng)
      text += pick(["\n", "\r\n", "\n\n", "\n\t\n", "\n;;\n"], edit rng)
    }

    expect read_program("", text) == printed
  }
}

test "a spreadsheet's cell may have several lines" {
  printed = read_program("", "\"Rote\nFunken\"\tband\t\"Loud;\n\nvery loud\"\nB; float")
  expect printed.groups.map(group => group.role) == [:band, :float(false)]
  expect printed.groups[0].note == "Loud;\n\nvery loud"
  expect read_program("", write_program(printed)).groups.map(group => group.name)
    == ["Rote Funken", "B"]
}

test "a name or a note may begin with a quotation" {
  printed = read_program("", "\"Mer sin eins\" e.V.\tband\t\"Alaaf!\" rufen\nB; band; \"Kamelle!\"")
  expect printed.groups.map(group => group.name) == [`"Mer sin eins" e.V.`, "B"]
  expect printed.groups.map(group => group.note) == [`"Alaaf!" rufen`, "Kamelle!"]
}

test "a quotation that's never closed doesn't swallow the groups after it" {
  text = "A;band;\"Alaaf\nB;immovable float\nC;float;Ruft „Kamelle\"\nD"
  expect refusal(text.replace(";", each(";", "\t"))) == "Check the quotation marks on line 1."
}

test "wherever quotation marks stray, each line is a group or the list is refused" {
  var read_count = 0
  for seed in 0..3000 {
    var rng = random.new(seed)
    printed = drawn_program(edit rng)
    is_typed = rng.chance(0.5)
    var chars =
      printed.ids().map(id => line_for(printed, id, is_typed, edit rng)).join("\n").chars.list()
    edges = List.filled_by(chars.size + 1, at => Int(at)).filter(at => {
      [at - 1, at].any(beside => chars.get(beside) is none | some('\n' | '\t' | ';'))
    })

    for at in reverse rng.sample(edges, 2).sorted() { chars.insert(at, '"') }
    found = read_program("", chars.map(char => "{char}").join("")) catch _ { continue }
    expect found.groups.size == printed.groups.size
    read_count += 1
  }

  expect read_count > 300
}
