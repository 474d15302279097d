// How the ledgers that older pages saved are read.
part of ledger

pub Ledger is Json {
  is_saved = true
  version = 2

  fn upgrade(take old: LedgerV1) -> Ledger {
    var meanings = Map<Int, Meaning>(), sheets = Map<RunnerId, Sheet>(), sharing = Sharing()
    for number, slip in old.meanings {
      invariant every known, it in old.meanings {
        _rest.has(known) or meanings.get(known) == Meaning { slip: it, runner: first_runner }
      }

      meanings[number] = Meaning { slip, runner: first_runner }
    }

    if old.sheet is some(slips) {
      sheets[first_runner] = Sheet { name: "Runner 1", slips }
      sharing.note_sheet(first_runner, slips.map(issued => issued.numbered.slip.move.group))
    }

    Ledger { meanings, sheets, sharing, list: old.list }
  }
}

// A ledger as it was saved while the runners shared one sheet.
type LedgerV1 {
  meanings: Map<Int, Slip> = Map(),
  sheet: List<Issued>? = none,
  list: Announcement? = none,
}
  claim if @sheet is some(held) {
    every issued in held {
      @meanings.get(issued.numbered.number) == issued.numbered.slip
    }
  }

pub LedgerV1 is Json

// A page from before there were notices of renumbering recorded no group numbers. Its sheets and
// its list are taken to have those of this program, which drawer.stet saves before they can change.
pub fn Ledger.with_assumed_numbers(self, printed: Program) -> Ledger {
  var filled = copy self
  for runner, sheet in @sheets {
    slips = sheet.slips.map(it => {
      if it.group_numbers.is_empty() {
        Issued { ..it, group_numbers: assumed_numbers(it, printed) }
      } else {
        it
      }
    })

    filled.sheets[runner] = Sheet { name: sheet.name, slips }
  }

  if @list is some(list) and list.group_numbers.is_empty() {
    filled.list = list.numbered_by(printed)
  }

  filled
}

// The number of the slip's own group needn't be assumed, since it's in the label.
fn assumed_numbers(issued: Issued, printed: Program) -> Map<Id, Int> {
  slip = issued.numbered.slip
  var numbers = printed.numbers(slip.groups_named(printed, false))
  if numbers.has(slip.move.group)
      and issued.label.strip_prefix("No. ") is some(rest)
      and rest.cut(' ').0.to_int() is some(number) {
    numbers[slip.move.group] = number
  }

  numbers
}
