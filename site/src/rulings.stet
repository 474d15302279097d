// What the marshal has decided about the groups that are out of place.
import json { Json }
import ./moves { Id }
import ./program { Program }

pub type Verdict =
  | accepted           // It marches where it stands.
  | corrected          // It makes the move that the page proposed.
  | sent(behind: Id?)  // It goes to a place that the marshal chose.

pub data Ruling { group: Id, verdict: Verdict }

pub Verdict is Json
pub Ruling is Json

pub fn verdict_on(rulings: [Ruling], group: Id) -> Verdict? {
  claim if result is some(verdict) {
    rulings.has(Ruling { group, verdict })
  } else {
    every ruling in rulings { ruling.group != group }
  }

  rulings.first_where(ruling => ruling.group == group)?.verdict
}

// This has to be a pattern. In a page, Stet 56 compiles `== some(:accepted)` as a test for none.
pub fn is_accepted(rulings: [Ruling], group: Id) -> Bool {
  claim result == (verdict_on(rulings, group) == some(:accepted))

  verdict_on(rulings, group) is some(:accepted)
}

pub spec fn was_sent(rulings: [Ruling], group: Id) -> Bool {
  any ruling in rulings { ruling.group == group and ruling.verdict is :sent(_) }
}

// It was sent, or the float that it escorts was.
pub spec fn goes_by_sending(printed: Program, rulings: [Ruling], id: Id) -> Bool {
  was_sent(rulings, id) or (printed.float_of(id) is some(float) and was_sent(rulings, float))
}

// It may not be told to move.
pub spec fn is_pinned(printed: Program, rulings: [Ruling], id: Id) -> Bool {
  printed.is_immovable(id) or is_accepted(rulings, id)
}
