// The announcer's list: the settled lineup, with a word on whatever the printed program has wrong.
import json { Json }
import ./moves { Id, has_no_repeats }
import ./parade { Parade }
import ./placing { largest_in_order }
import ./printed_order { is_as_printed }
import ./program { Program }
import ./settle { Settlement }
import ./staying { Spot }

pub table Change | cue: Str {
  earlier        | "Earlier than printed"
  later          | "Later than printed"
  out_of_order   | "Out of printed order"
  late_entry     | "Not in the printed program"
}

pub data Call { key id: Id, change: Change? }

// What the announcer has been told, apart from names and notes.
pub data Announcement { calls: List<Call>, absent: List<Id>, group_numbers: Map<Id, Int> = Map() }

pub Change is Json
pub Call is Json
pub Announcement is Json

pub fn announcement_for(morning: Parade, settled: Settlement) -> Announcement {
  Announcement {
    calls: calls_for(morning, settled),
    absent: morning.absent().sorted(),
  }.numbered_by(morning.printed)
}

pub fn Announcement.groups(self) -> List<Id> { @calls.map(call => call.id) + @absent }

pub fn Announcement.numbered_by(self, printed: Program) -> Announcement {
  Announcement { ..self, group_numbers: printed.numbers(@groups()) }
}

pub fn calls_for(morning: Parade, settled: Settlement) -> List<Call> {
  // The announcer calls exactly the settled lineup.
  claim result.map(call => call.id) == settled.lineup

  // No change goes unannounced, since the groups that have no cue are in the printed order.
  claim if has_no_repeats(settled.lineup) {
    every j in 0..result.size {
      every i in 0..j {
        if result[i].change is none and result[j].change is none {
          morning.printed.place(result[i].id) < morning.printed.place(result[j].id)
        }
      }
    }
  }

  // No cue is false.
  claim if has_no_repeats(settled.lineup) {
    every at, call in result {
      if call.change is some(change) { is_true(morning.printed, settled.lineup, at, change) }
    }
  }

  unchanged = in_printed_order(morning, settled)
  settled.lineup.map(id => Call {
    id,
    change: change_for(morning.printed, settled.lineup, unchanged, id),
  })
}

// Whether the cue is true of the group at this place. Late entries and absent groups aren't
// counted.
spec fn is_true(printed: Program, lineup: [Id], at: Size, change: Change) -> Bool {
  id = lineup[at]
  in_march = lineup[..at].count(other => not printed.group(other).is_late_entry)
  in_program = lineup.count(other => {
    not printed.group(other).is_late_entry and printed.place(other) < printed.place(id)
  })

  if printed.group(id).is_late_entry { return change is :late_entry }
  match change {
    :earlier => in_march < in_program
    :later => in_march > in_program
    :out_of_order => in_march == in_program
    :late_entry => false
  }
}

// The crowd should hear of as few changes as will explain the order. Of two groups that swapped,
// the one that the marshal ruled on is named.
fn in_printed_order(morning: Parade, settled: Settlement) -> List<Id> {
  claim if has_no_repeats(settled.lineup) {
    is_as_printed(morning.printed, settled.lineup, id => result.has(id))
  }

  numbered = settled.lineup.filter(id => not morning.printed.group(id).is_late_entry)
  largest_in_order(numbered, id => {
    is_excused = morning.verdict(id) is some(:accepted | :sent(_)) or settled.blocked.has(id)
    Spot { rank: morning.printed.place(id), bulk: if is_excused { 0 } else { 1 } }
  })
}

fn change_for(printed: Program, lineup: [Id], unchanged: [Id], id: Id) -> Change? {
  claim (result is none) == unchanged.has(id)
  claim if lineup.find(id) is some(at) and result is some(change) {
    is_true(printed, lineup, at, change)
  }

  if unchanged.has(id) { return none }
  if printed.group(id).is_late_entry { return :late_entry }
  (ahead, place) = (lineup[..moves.place_of(lineup, id)], printed.place(id))
  in_march = ahead.count(other => not printed.group(other).is_late_entry)
  in_program = lineup.count(other => {
    not printed.group(other).is_late_entry and printed.place(other) < place
  })

  if in_march < in_program {
    :earlier
  } else if in_march > in_program {
    :later
  } else {
    :out_of_order
  }
}
