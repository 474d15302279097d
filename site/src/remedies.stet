// Looks for one ruling that clears a flag and raises no other.
import ./flags { Flag }
import ./moves { Id, place_of }
import ./parade { Parade }
import ./rulings { Ruling }
import ./settle { Settlement }

// Each try plans the whole parade again, so only the nearest few groups are tried.
const groups_to_try = 4

pub fn remedy_for(morning: Parade, settled: Settlement, flag: Flag) -> Ruling? {
  candidates(morning, settled, flag).first_where(ruling => {
    left = morning.supposing(ruling.group, ruling.verdict).flags
    not left.has(flag) and not left.any(other => other.adds_to(settled.flags))
  })
}

// Going back to the printed order is tried first, since it leaves nothing to announce.
fn candidates(morning: Parade, settled: Settlement, flag: Flag) -> List<Ruling> {
  sendings: List<Ruling> = match flag {
    :escort_absent(_, _) | :behind_closer(_, _) => return []
    :separated(float, escort) => [Ruling { group: escort, verdict: :sent(float) }]
    :bands_together(ahead, _) => {
      walkers = settled.lineup.filter(id => morning.printed.group(id).role is :walkers)
      nearest(settled.lineup, walkers, flag).map(group => Ruling { group, verdict: :sent(ahead) })
    }
  }

  accepted = settled.pinned.filter(id => not morning.printed.is_immovable(id))
  nearest(settled.lineup, accepted, flag).map(group => Ruling { group, verdict: :corrected })
    + sendings
}

fn nearest(lineup: [Id], choices: [Id], flag: Flag) -> List<Id> {
  var found = choices.sorted_by(id => {
    flag.groups().sum(flagged => (Int(place_of(lineup, id)) - place_of(lineup, flagged)).abs())
  })

  found.truncate(groups_to_try)
  found
}
