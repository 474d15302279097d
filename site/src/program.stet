// The printed program: which groups there are, and the order that they should march in.
import json { Json }
import ./moves { Id, Move, after_move, place_of }

pub type Role = float(is_immovable: Bool) | band | walkers | escort(float: Id)

pub data Group {
  key id: Id,
  name: Text,
  role: Role,
  // What the announcer says about the group.
  note: Text = "",
  // A late entry turned up on the morning, and has no printed number.
  is_late_entry: Bool = false,
}

pub table Role.kind(self) -> Kind {
  :walkers   => :walkers
  :band      => :band
  :float(_)  => :float
  :escort(_) => :escort
}

// A role without its details, for a person to choose.
pub type Kind = walkers | band | float | escort

pub table Kind.label(self) -> Str {
  :walkers => "Walking group"
  :band    => "Band"
  :float   => "Float"
  :escort  => "Escort"
}

pub type Program {
  pub title: Text,
  pub readonly groups: List<Group>,
  // The group that's marked as closing the parade.
  pub closer: Id? = none,
}
  // allow(slow-guard): A parade has a few hundred groups at most.
  claim every j in 0..@groups.size {
    every i in 0..j { @groups[i].id != @groups[j].id }
  }

pub Role is Json
pub Group is Json
pub Program is Json

pub fn Program.new(title: Str) -> Program { Program { title, groups: [] } }

pub fn Program.ids(self) -> List<Id> { @groups.map(group => group.id) }

pub fn Program.has(self, id: Id) -> Bool { @groups.any(group => group.id == id) }

pub fn Program.place(self, id: Id) -> Size {
  claim every at, group in @groups { (group.id == id) == (result == at) }

  @groups.find_where(group => group.id == id) else @groups.size
}

pub fn Program.group(self, id: Id) -> read Group { @groups[@place(id)] }

// The number that's printed beside the group, which a late entry doesn't have.
pub fn Program.number(self, id: Id) -> Int? {
  if @group(id).is_late_entry { return none }
  @groups[..@place(id)].count(group => not group.is_late_entry) + 1
}

// The numbers that a sheet gives for these groups.
pub fn Program.numbers(self, ids: [Id]) -> Map<Id, Int> {
  claim every id: Id {
    result.get(id) == if ids.has(id) and @has(id) { @number(id) } else { none }
  }

  var found = Map<Id, Int>()
  for id in ids {
    if @has(id) and @number(id) is some(number) { found[id] = number }
  }

  found
}

// A group that has been deleted since has no number to differ.
pub fn Program.has_renumbered(self, given: Map<Id, Int>) -> Bool {
  given.any((id, number) => @has(id) and @number(id) != number)
}

// How the page refers to a group, as in "No. 4 Wagenengel".
pub fn Program.label(self, id: Id) -> Text {
  name = @group(id).name
  if @number(id) is some(number) { "No. {number} {name}" } else { name }
}

// Words for the place that's directly behind this group, or at the head if there's none.
pub fn Program.behind(self, leader: Id?) -> Text {
  if leader is some(id) { "behind {@label(id)}" } else { "at the head of the parade" }
}

fn Program.role(self, id: Id) -> Role? { @groups.get(@place(id))?.role }

pub fn Program.is_band(self, id: Id) -> Bool {
  claim if result { @has(id) }
  claim every group in @groups {
    if group.id == id { result == (group.role == :band) }
  }

  @role(id) is some(:band)
}

pub fn Program.is_immovable(self, id: Id) -> Bool {
  claim if result { @has(id) }
  claim every group in @groups {
    if group.id == id { result == (group.role == :float(true)) }
  }

  @role(id) is some(:float(true))
}

// The float that this group escorts, if it's an escort.
pub fn Program.float_of(self, id: Id) -> Id? {
  claim if result is not none { @has(id) }
  claim every group in @groups {
    if group.id == id {
      if group.role is :escort(float) { result == float } else { result is none }
    }
  }

  if @role(id) is some(:escort(float)) { float } else { none }
}

// Walkers slip past most easily, and a float is the hardest thing to turn in a side street.
pub fn Program.bulk(self, id: Id) -> Int {
  match @role(id) {
    some(:float(_)) => 5
    some(:band) => 2
    else => 1
  }
}

pub fn Program.add(
  edit self,
  name: Str,
  role: Role,
  note: Str = "",
  is_late_entry: Bool = false,
  above: Id = 0,
) -> ignorable Id {
  claim @has(result) and result > above
  claim every id: Id {
    if (old self).has(id) { @has(id) }
  }

  id = max(@ids().max() else 0, above) + 1
  @groups.push(Group { id, name, role, note, is_late_entry })
  id
}

// Replaces the group that has this one's id.
pub fn Program.update(edit self, take group: Group) {
  id = group.id
  is_float = group.role is :float(_)
  @groups[@groups.find_where(it => it.id == id) else return] = group
  if not is_float { @dismiss_escorts(id) }
}

pub fn Program.reword(edit self, id: Id, name: Str, note: Str) {
  edit group = @groups[@groups.find_where(it => it.id == id) else return]
  group.name = name
  group.note = note
}

pub fn Program.remove(edit self, id: Id) {
  claim every other: Id { @has(other) == ((old self).has(other) and other != id) }

  @groups.retain(group => group.id != id)
  if @closer == id { @closer = none }
  @dismiss_escorts(id)
}

pub fn Program.reorder(edit self, move: Move) {
  order = after_move(@ids(), move)
  @groups.sort_by(group => place_of(order, group.id))
}

fn Program.dismiss_escorts(edit self, float: Id) {
  for edit group in @groups {
    if group.role == :escort(float) { group.role = :walkers }
  }
}

// What kind of group it is, as in "Escort of No. 5 Et Dömche".
pub fn Program.description(self, id: Id) -> Text {
  role = @group(id).role
  match role {
    :float(true) => "Float that can't move"
    :escort(float) if @has(float) => "Escort of {@label(float)}"
    else => role.kind().label()
  }
}
