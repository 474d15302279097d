// Where the marshal taps in the actual lineup beside the printed one.
import icons { Icon }
import unicode
import extra/sortable { Sortable }
import ./desk
import ./moves { Id, Move }
import ./program { Group, Role }
import ./tags { Tag }

pub view LineupStep() {
  <header class="step-head">
    <hgroup>
      <h2>"Who is standing where?"</h2>
      <p>
        "Walk from the head of the parade to its tail, and tap each group as you pass it. Any that you don't tap count as absent."
      </p>
    </hgroup>
    <button disabled={desk.street.is_empty()} on.click={desk.change(it => it.clear_street())}>
      "Clear the street"
    </button>
    <button
      disabled={desk.morning.absent().is_empty()}
      on.click={desk.change(it => it.arrive_rest())}
    >
      "Add the rest as printed"
    </button>
  </header>
  <div class="side-by-side">
    <section><h3>"Printed program"</h3><PrintedList/></section>
    <section>
      <h3 class="street-count">
        "On the street: {desk.street.size} of {desk.printed.groups.size}"
      </h3>
      <StreetList/>
    </section>
  </div>
  <LateEntry/>
}

// A group that has been tapped keeps its row, so that nothing shifts under a hurried finger.
view PrintedList() {
  if desk.printed.groups.is_empty() { <p class="empty">"Enter the program first."</p> }
  <ul class="rows printed">
    for id in desk.printed.ids() {
      place = desk.street.find(id)
      <li>
        <button
          class="plain tap"
          aria-label="Tap in {desk.printed.label(id)}"
          aria-disabled={place is not none}
          on.click={desk.change(it => it.arrive(id))}
        >
          <Tag id={id}/>
          <Icon name={if place is none { icons.plus } else { icons.check }}/>
        </button>
      </li>
    }
  </ul>
}

view StreetList() {
  if desk.street.is_empty() {
    <p class="empty">"Nobody yet. Tap the group at the very front."</p>
  }
  <Sortable
    class="rows street"
    items={desk.street.map(id => desk.printed.group(id))}
    id={group => group.id}
    name={group => group.name}
    label="On the street"
    on.move={drop(value)}
  >
    view row(group) { <StreetRow group={group}/> }
  </Sortable>
}

fn drop(dragged: sortable.Move<Id>) {
  others = desk.street.filter(id => id != dragged.id)
  place = Move { group: dragged.id, behind: others.get(Int(dragged.to.index) - 1) }
  desk.change(it => it.found_at(place))
}

view StreetRow(group: Group) {
  <div class="street-row">
    <Tag id={group.id}/>
    if group.role is :float(is_immovable) {
      <label class="stuck">
        <input
          type="checkbox"
          aria-label="{group.name} can't move"
          checked={is_immovable}
          on.change={desk.change(it => it.update_group(Group { ..group, role: :float(checked) }))}
        />
        "Can't move"
      </label>
    }
    <button
      class="ghost icon small"
      aria-label="Take {group.name} off the street"
      on.click={desk.change(it => it.leave(group.id))}
    >
      <Icon name={icons.x}/>
    </button>
  </div>
}

type Kind = walkers | band | float

table Kind.role(self) -> Role {
  :walkers => :walkers
  :band    => :band
  :float   => :float(false)
}

view LateEntry() {
  var name = ""
  var kind = Kind.walkers

  fn add() {
    (entered, role) = (Text(unicode.trim(@name)), @kind.role())
    if entered.is_empty() { return }
    desk.change(it => it.add_late_entry(entered, role))
    @name = ""
  }

  <form class="late-entry" on.submit={add()}>
    <label>
      "A group that isn't in the program" <input placeholder="Its name" value={edit @name}/>
    </label>
    <select aria-label="Its kind" value={edit @kind}>
      for choice in Kind.all {
        <option value={choice.name}>{choice.role().label()}</option>
      }
    </select>
    <button disabled={unicode.trim(@name).is_empty()}>"Add late entry"</button>
  </form>
}
