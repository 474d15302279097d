// What the marshal has decided about the groups that are out of place.
import json { Json }
import ./moves { Id }

pub type Verdict =
  | accepted           // It marches where it stands.
  | corrected          // It makes the move that the page proposed.
  | sent(behind: Id?)  // It goes to a place that the marshal chose.

pub data Ruling { group: Id, verdict: Verdict }

pub Verdict is Json
pub Ruling is Json

pub fn verdict_on(rulings: [Ruling], group: Id) -> Verdict? {
  claim if result is some(verdict) {
    rulings.has(Ruling { group, verdict })
  } else {
    every ruling in rulings { ruling.group != group }
  }

  rulings.first_where(ruling => ruling.group == group)?.verdict
}

// This has to be a pattern. In a page, Stet 56 compiles `== some(:accepted)` as a test for none.
pub fn is_accepted(rulings: [Ruling], group: Id) -> Bool {
  claim result == (verdict_on(rulings, group) == some(:accepted))

  verdict_on(rulings, group) is some(:accepted)
}

pub spec fn was_sent(rulings: [Ruling], group: Id) -> Bool {
  any ruling in rulings { ruling.group == group and ruling.verdict is :sent(_) }
}
