import random
import ./parade { Parade }
import ./program { Program, Role }
import ./slips { Numbered, slips_for }

// Makes a program from one letter for each group, whose ids count up from 1. F is a float, X an
// immovable float, B a band and W a walking group. A digit is an escort of the float with that id.
pub fn program_of(letters: Str) -> Program {
  var made = Program("Test parade")
  for at, letter in letters.bytes {
    role: Role = match letter {
      'F' => :float(false)
      'X' => :float(true)
      'B' => :band
      'W' => :walkers
      else => :escort(letter - '0')
    }

    made.add("{role.kind().label()} {at + 1}", role)
  }

  made
}

pub fn parade_of(letters: Str, street: [Int]) -> Parade {
  var made = Parade(program_of(letters))
  for id in street { made.arrive(id) }
  made
}

// A parade of walking groups, whose last printed group is on the street.
pub fn walkers(street: [Int]) -> Parade { parade_of("W".repeat(street.max() else 0), street) }

// Ticks off the plan's first moves, numbering them in the order that they're made.
pub fn tick_first(edit morning: Parade, count: Int) {
  all = slips_for(morning.start, morning.settlement().moves)
  for slip in all[..min(count, all.size)] {
    morning.tick_off(Numbered { number: morning.ticked_numbers().size + 1, slip })
  }
}

// A morning on which some groups are missing, the rest are muddled, and a few have been accepted.
pub fn muddled_parade(seed: u32) -> Parade {
  letters = "BW4X4BW9F9WBX"
  var rng = random.new(seed), street = List.filled_by(letters.size, at => Int(at) + 1)
  for _ in 0..rng.below(10) {
    id = street.remove(rng.below(street.size))
    if rng.below(5) > 0 { street.insert(rng.below(street.size + 1), id) }
  }

  var made = parade_of(letters, street)
  for _ in 0..rng.below(4) { made.rule(street[rng.below(street.size)], :accepted) }
  made
}
