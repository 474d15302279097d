import ./program { Program, Role }

// Makes a program from one letter for each group, whose ids count up from 1. F is a float, X an
// immovable float, B a band and W a walking group. A digit is an escort of the float with that id.
pub fn program_of(letters: Str) -> Program {
  var made = Program("Test parade")
  for at, letter in letters.bytes {
    role: Role = match letter {
      'F' => :float(false)
      'X' => :float(true)
      'B' => :band
      'W' => :walkers
      else => :escort(letter - '0')
    }

    made.add("{role.label()} {at + 1}", role)
  }

  made
}
