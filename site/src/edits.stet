// The changes that the marshal makes to the street, his rulings and the program.
part of parade

// Any change to the facts makes a new plan, which has to start from where the groups stand now.
fn Parade.catch_up(edit self) {
  claim @start == (old self).street() and @made.is_empty() and identical(@printed, old @printed)

  if @made.is_empty() { return }
  settled = @settlement()
  made = @moves_made(settled.moves)
  @start = after_moves(@start, made)
  @rulings.retain(it => it.verdict != :corrected or not made.any(move => move.group == it.group))

  // Groups have already walked on the strength of these floats staying out of order.
  for id in settled.blocked { @record(id, :accepted) }
  @made_earlier += @made.values()
  @made.clear()
}

fn Parade.record(edit self, id: Id, verdict: Verdict?) {
  claim identical(self, Parade { ..old self, rulings: @rulings })
  claim verdict_on(@rulings, id) == verdict
  claim every ruling in old @rulings { ruling.group == id or @rulings.has(ruling) }
  claim if keeps_plan(old @rulings, id, verdict) {
    departures_in(@rulings) == departures_in(old @rulings)
  }

  @rulings.retain(ruling => ruling.group != id)
  proof departures_are_kept(old @rulings, id)
  if verdict is some(given) { @rulings.push(Ruling { group: id, verdict: given }) }
}

// A late entry has no printed place to go back to, so wherever it stands starts out accepted.
fn Parade.forget_ruling(edit self, id: Id) {
  @record(id, if @printed.group(id).is_late_entry { :accepted } else { none })
}

// A group has just been seen in a new place. A late entry isn't accepted there if it would march
// behind the closing group, unless it's that group's escort.
fn Parade.open_ruling(edit self, id: Id) {
  claim identical(self, Parade { ..old self, rulings: @rulings })

  @forget_ruling(id)
  if @printed.closer is none or not @printed.group(id).is_late_entry { return }
  if trailing_in(@printed, @settlement().lineup).has(id) { @record(id, none) }
}

// With no closing group to go ahead of, they'd be sent back to their places in the program.
fn Parade.accept_loose_entries(edit self) {
  claim identical(self, Parade { ..old self, rulings: @rulings })
  claim every id in @start { not is_loose(@printed, @start, @rulings, id) }

  for id in loose_entries(@printed, @start, @rulings) { @record(id, :accepted) }
}

// Puts a group at the tail of the street.
pub fn Parade.arrive(edit self, id: Id) {
  claim if @printed.has(id) and not (old @start).has(id) {
    @made.is_empty() and @start == (old self).street() + [id]
  } else {
    identical(self, old self)
  }

  claim identical(@printed, old @printed)

  if @start.has(id) or not @printed.has(id) { return }
  @catch_up()
  @start.push(id)
  @open_ruling(id)
}

pub fn Parade.arrive_rest(edit self) {
  claim @street() == (old self).street() + (old self).absent()

  missing = @absent()
  for at, id in missing {
    invariant identical(@printed, old @printed)
    invariant if at == 0 {
      identical(self, old self)
    } else {
      @made.is_empty() and @start == (old self).street() + missing[..at]
    }

    @arrive(id)
  }
}

pub fn Parade.leave(edit self, id: Id) {
  claim @street() == (old self).street().filter(other => other != id) and not @start.has(id)
  claim if @printed.closer == id {
    every other in @start { not is_loose(@printed, @start, @rulings, other) }
  }

  @catch_up()
  @start.retain(other => other != id)
  @record(id, none)
  followers = @start.filter(group => @rulings.has(Ruling { group, verdict: :sent(id) }))
  for follower in followers { @forget_ruling(follower) }
  if @printed.closer == id { @accept_loose_entries() }
}

// Corrects where a group was tapped in. Its ruling was about the old place, so that goes.
pub fn Parade.found_at(edit self, place: Move) {
  claim @street() == obeyed((old self).street(), place)

  if not @start.has(place.group) { return }
  @catch_up()
  @start = after_move(@start, place)
  @open_ruling(place.group)
}

// The same parade, with nobody on the street and nothing decided. What the runners have done of
// the slips that they hold is still done.
pub fn Parade.cleared(self, issued: [Numbered]) -> Parade {
  crossed_out = issued.filter(it => @has_ticked(it))
  Parade { ..self, start: [], rulings: [], made: Map(), made_earlier: [], crossed_out }
}

// A verdict of none reopens the question.
pub fn Parade.rule(edit self, id: Id, verdict: Verdict?) {
  // A decision moves nobody, however many moves have been ticked off.
  claim @street() == (old self).street()

  // It's recorded, unless it would move an immovable float or names a group that isn't there.
  claim if @start.has(id)
      and (verdict is none | some(:accepted) or not @printed.is_immovable(id))
      and (verdict is not some(:sent(some(leader))) or @start.has(leader)) {
    @verdict(id) == verdict
  } else {
    identical(self, old self)
  }

  // Ordering a proposed move, or reopening it, changes neither the plan nor the ticks.
  claim if keeps_plan(old @rulings, id, verdict) { identical(@made, old @made) }
  claim if (old self).settlement() returns settled {
    if keeps_plan(old @rulings, id, verdict) { @settlement() == settled }
  }

  if not @start.has(id) { return }
  if @printed.is_immovable(id) and verdict is some(:corrected | :sent(_)) { return }
  if verdict is some(:sent(some(leader))) and not @start.has(leader) { return }

  if not keeps_plan(@rulings, id, verdict) { @catch_up() }
  prove @start.has(id) and every other in old @start { @start.has(other) }
  @record(id, verdict)
}

// Going between an open difference and a correction leaves the runners' slips as they are.
fn keeps_plan(given: [Ruling], id: Id, verdict: Verdict?) -> Bool {
  verdict is none | some(:corrected)
    and given.all(ruling => ruling.group != id or ruling.verdict is :corrected)
}

// A late entry is only added because it has turned up, so it goes on the street too.
pub fn Parade.add_group(
  edit self,
  name: Str,
  role: Role,
  note: Str,
  is_late_entry: Bool,
) -> ignorable Id {
  tested claim @street().filter(id => (old self).printed.has(id)) == (old self).street()

  id = @printed.add(name, role, note: note, is_late_entry: is_late_entry, above: @retired_id)
  if is_late_entry { @arrive(id) }
  id
}

pub fn Parade.remove_group(edit self, id: Id) {
  claim @street() == (old self).street().filter(other => other != id)

  @leave(id)
  @retired_id = max(@retired_id, id)
  @printed.remove(id)
}

// For when this parade takes the other's place, as it does on Undo.
pub fn Parade.retire_ids_of(edit self, other: Parade) {
  @retired_id = max(@retired_id, max(other.retired_id, other.printed.ids().max() else 0))
}

pub fn Parade.reorder_program(edit self, move: Move) {
  claim @street() == (old self).street()

  @catch_up()
  @printed.reorder(move)
}

pub fn Parade.set_title(edit self, title: Str) {
  claim @street() == (old self).street()

  @printed.title = title
}

// Gives a printed group the mark that says it closes the parade, or takes the mark from it.
pub fn Parade.mark(edit self, id: Id, closes: Bool) {
  // Setting or removing the mark moves nobody, however many moves have been ticked off.
  claim @street() == (old self).street()

  claim if @printed.has(id) and not @printed.group(id).is_late_entry {
    (@printed.closer == id) == closes
  }

  // No late entry is left loose by a group that loses the mark.
  claim if old @printed.closer is some(closer) and @printed.closer != closer {
    every other in @start { not is_loose(@printed, @start, @rulings, other) }
  }

  if not @printed.has(id) or @printed.group(id).is_late_entry { return }
  if closes == (@printed.closer == id) { return }
  @catch_up()
  if @printed.closer is not none { @accept_loose_entries() }
  @printed.closer = if closes { id } else { none }
}

// Saves a form that was opened on the group as it was `before`. Mending just its name or its note
// makes no new plan, since that could differ from the slips that are out.
pub fn Parade.edit_group(edit self, before: Group, name: Str, role: Role, note: Str) {
  claim if role == before.role { identical(self, Parade { ..old self, printed: @printed }) }

  if role == before.role {
    @reword_group(before.id, name, note)
  } else {
    @update_group(Group { ..before, name, role, note })
  }
}

pub fn Parade.reword_group(edit self, id: Id, name: Str, note: Str) {
  tested claim @settlement() == (old self).settlement() and @street() == (old self).street()

  @printed.reword(id, name, note)
}

pub fn Parade.update_group(edit self, group: Group) {
  claim @street() == (old self).street()

  @catch_up()
  @printed.update(group)

  // A float that has broken down can't carry out the order that it was given.
  if @start.has(group.id)
      and @printed.is_immovable(group.id)
      and not is_accepted(@rulings, group.id) {
    @forget_ruling(group.id)
  }
}
