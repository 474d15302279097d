// What's wrong with an order, which the marshal has to be told before he accepts it.
import ./moves { Id, place_of }
import ./program { Program }

pub type Flag =
  | bands_together(ahead: Id, behind: Id)
  | separated(float: Id, escort: Id)
  | escort_absent(float: Id, escort: Id)
  | behind_closer(closer: Id, trailing: List<Id>)

// Some group that isn't another of the float's escorts stands between these two places.
pub spec fn is_separated(printed: Program, lineup: [Id], float_at: Int, escort_at: Int) -> Bool {
  0 <= float_at < lineup.size
    and 0 <= escort_at < lineup.size
    and printed.float_of(lineup[escort_at]) == lineup[float_at]
    and any at in 0..lineup.size {
      (float_at < at < escort_at or escort_at < at < float_at)
        and printed.float_of(lineup[at]) != lineup[float_at]
    }
}

// The float is in the lineup, and this escort of it isn't.
pub spec fn lacks_escort(printed: Program, lineup: [Id], float: Id, escort: Id) -> Bool {
  printed.float_of(escort) == float and lineup.has(float) and not lineup.has(escort)
}

pub spec fn misses_no_absence(printed: Program, lineup: [Id], found: [Flag]) -> Bool {
  every float in lineup {
    every group in printed.groups {
      if lacks_escort(printed, lineup, float, group.id) {
        found.has(:escort_absent(float, group.id))
      }
    }
  }
}

// This group marches behind the closing one, and isn't its escort.
pub spec fn is_trailing(printed: Program, lineup: [Id], id: Id) -> Bool {
  printed.closer is some(closer)
    and place_of(lineup, closer) < place_of(lineup, id) < lineup.size
    and printed.float_of(id) != closer
}

pub spec fn names_as_trailing(found: [Flag], id: Id) -> Bool {
  any flag in found { flag is :behind_closer(_, trailing) and trailing.has(id) }
}

// Every two bands in a row are flagged, and so is every escort that's cut off from its float, or
// whose float has come without it, and every other group that's behind the closing one.
pub spec fn misses_nothing(printed: Program, lineup: [Id], found: [Flag]) -> Bool {
  (every at in 1..lineup.size {
    if printed.is_band(lineup[at - 1]) and printed.is_band(lineup[at]) {
      found.has(:bands_together(lineup[at - 1], lineup[at]))
    }
  })
    and (every float_at, float in lineup {
      every escort_at, escort in lineup {
        if is_separated(printed, lineup, float_at, escort_at) {
          found.has(:separated(float, escort))
        }
      }
    })
    and misses_no_absence(printed, lineup, found)
    and every id in lineup {
      if is_trailing(printed, lineup, id) { names_as_trailing(found, id) }
    }
}

// What the flag says is so.
pub spec fn is_warranted(printed: Program, lineup: [Id], flag: Flag) -> Bool {
  match flag {
    :bands_together(ahead, behind) => printed.is_band(ahead)
      and printed.is_band(behind)
      and any at in 1..lineup.size { lineup[at - 1] == ahead and lineup[at] == behind }
    :separated(float, escort) =>
      is_separated(printed, lineup, place_of(lineup, float), place_of(lineup, escort))
    :escort_absent(float, escort) => lacks_escort(printed, lineup, float, escort)
    :behind_closer(closer, trailing) => printed.closer == closer
      and trailing.size > 0
      and trailing == lineup.filter(id => is_trailing(printed, lineup, id))
  }
}

pub fn flags_for(printed: Program, lineup: [Id]) -> List<Flag> {
  claim if moves.has_no_repeats(lineup) { misses_nothing(printed, lineup, result) }
  claim every flag in result { is_warranted(printed, lineup, flag) }
  claim result.count(flag => flag is :behind_closer(_, _)) <= 1

  band_flags(printed, lineup)
    + separation_flags(printed, lineup)
    + absence_flags(printed, lineup)
    + closing_flags(printed, lineup)
}

fn band_flags(printed: Program, lineup: [Id]) -> List<Flag> {
  claim every flag in result { flag is :bands_together(_, _) }
  claim every flag in result { is_warranted(printed, lineup, flag) }
  claim every at in 1..lineup.size {
    if printed.is_band(lineup[at - 1]) and printed.is_band(lineup[at]) {
      result.has(:bands_together(lineup[at - 1], lineup[at]))
    }
  }

  var found = List<Flag>()
  for at in 1..lineup.size {
    (ahead, behind) = (lineup[at - 1], lineup[at])
    if printed.is_band(ahead) and printed.is_band(behind) {
      found.push(:bands_together(ahead, behind))
    }
  }

  found
}

fn separation_flags(printed: Program, lineup: [Id]) -> List<Flag> {
  claim every flag in result { flag is :separated(_, _) }
  claim every flag in result { is_warranted(printed, lineup, flag) }
  claim if moves.has_no_repeats(lineup) {
    every float_at, float in lineup {
      every escort_at, escort in lineup {
        if is_separated(printed, lineup, float_at, escort_at) {
          result.has(:separated(float, escort))
        }
      }
    }
  }

  lineup.filter_map(escort => separation(printed, lineup, escort))
}

fn separation(printed: Program, lineup: [Id], escort: Id) -> Flag? {
  float = try printed.float_of(escort)
  (float_at, escort_at) = (try lineup.find(float), try lineup.find(escort))
  stretch = lineup[min(float_at, escort_at)..max(float_at, escort_at)]
  if stretch.all(id => id == float or printed.float_of(id) == float) { return none }
  :separated(float, escort)
}

// A float whose escort never came is as unguarded as one whose escort is elsewhere.
fn absence_flags(printed: Program, lineup: [Id]) -> List<Flag> {
  claim every flag in result { flag is :escort_absent(_, _) }
  claim every flag in result { is_warranted(printed, lineup, flag) }
  claim misses_no_absence(printed, lineup, result)

  var found = List<Flag>()
  for group in printed.groups {
    if group.role is :escort(float) and lineup.has(float) and not lineup.has(group.id) {
      found.push(:escort_absent(float, group.id))
    }
  }

  found
}

fn closing_flags(printed: Program, lineup: [Id]) -> List<Flag> {
  claim result.size <= 1 and every flag in result { is_warranted(printed, lineup, flag) }
  claim every id in lineup {
    if is_trailing(printed, lineup, id) { names_as_trailing(result, id) }
  }

  closer = printed.closer else return []
  trailing = trailing_in(printed, lineup)
  if trailing.is_empty() { [] } else { [:behind_closer(closer, trailing)] }
}

pub fn trailing_in(printed: Program, lineup: [Id]) -> List<Id> {
  claim result == lineup.filter(id => is_trailing(printed, lineup, id))

  closer = printed.closer else return []
  closer_at = place_of(lineup, closer)
  lineup.filter(id => place_of(lineup, id) > closer_at and printed.float_of(id) != closer)
}

// Whether it warns of something that these flags don't. Fewer groups behind the closing one, or the
// same in another order, are nothing new.
pub fn Flag.adds_to(self, raised: [Flag]) -> Bool {
  claim result
    == if self is :behind_closer(_, trailing) {
      any id in trailing { not names_as_trailing(raised, id) }
    } else {
      not raised.has(self)
    }

  :behind_closer(_, trailing) = self else return not raised.has(self)
  trailing.any(id => not raised.any(flag => flag is :behind_closer(_, named) and named.has(id)))
}

pub fn Flag.groups(self) -> List<Id> {
  match self {
    :bands_together(one, other) | :separated(one, other) | :escort_absent(one, other) => [
      one,
      other,
    ]
    :behind_closer(closer, trailing) => [closer] + trailing
  }
}

pub fn Flag.sentence(self, printed: Program) -> Text {
  (one, other) = (printed.label(@groups()[0]), printed.label(@groups()[1]))
  match self {
    :bands_together(_, _) => "Two bands play back to back: {one} and {other}."
    :separated(_, _) => "{one} is separated from its escort, {other}."
    :escort_absent(_, _) => "{one} is without its escort, {other}, which isn't on the street."
    :behind_closer(_, trailing) =>
      "{who_marches(printed, trailing)} behind {one}, which closes the parade."
  }
}

fn who_marches(printed: Program, ids: [Id]) -> Text {
  match ids {
    [one] => "{printed.label(one)} marches"
    [one, two] => "{printed.label(one)} and {printed.label(two)} march"
    [one, two, three] =>
      "{printed.label(one)}, {printed.label(two)} and {printed.label(three)} march"
    else => "{ids.size} groups march"
  }
}
