// Where the marshal taps in the actual lineup beside the printed one.
import icons { Icon }
import extra/sortable { Sortable }
import ./desk
import ./group_dialog { GroupDialog }
import ./moves { Id, move_to }
import ./program { Group }
import ./tags { Tag }

pub view LineupStep() {
  var is_adding = false

  <header class="step-head">
    <hgroup>
      <h2>"Who is standing where?"</h2>
      <p>
        "Walk from the head of the parade to its tail, and tap each group as you pass it. Any that you don't tap count as absent."
      </p>
    </hgroup>
    <button disabled={desk.street.is_empty()} on.click={desk.clear_street()}>
      "Clear the street"
    </button>
    <button
      disabled={desk.morning.absent().is_empty()}
      on.click={desk.change(it => it.arrive_rest())}
    >
      "Add the rest as printed"
    </button>
  </header>
  <div class="side-by-side">
    <section><h3>"Printed program"</h3><PrintedList/></section>
    <section>
      <h3 class="street-count">
        "On the street: {desk.street.size} of {desk.printed.groups.size}"
      </h3>
      <StreetList/>
      <div class="after">
        <button on.click={@is_adding = true}>"Add a late entry…"</button>
        <button class="primary" disabled={desk.street.is_empty()} on.click={desk.go_to(:decide)}>
          "See the differences"
        </button>
      </div>
    </section>
  </div>
  if @is_adding { <GroupDialog is_late_entry on.close={@is_adding = false}/> }
}

// A group that has been tapped keeps its row, so that nothing shifts under a hurried finger.
view PrintedList() {
  if desk.printed.groups.is_empty() { <p class="empty">"Enter the program first."</p> }
  <ul class="rows printed">
    for id in desk.printed.ids() {
      place = desk.street.find(id)
      <li>
        <button
          class="plain tap"
          aria-label="Tap in {desk.printed.label(id)}"
          aria-disabled={place is not none}
          on.click={desk.change(it => it.arrive(id))}
        >
          <Tag id={id}/>
          <Icon name={if place is none { icons.plus } else { icons.check }}/>
        </button>
      </li>
    }
  </ul>
}

view StreetList() {
  if desk.street.is_empty() {
    <p class="empty">"Nobody yet. Tap the group at the very front."</p>
  }
  <Sortable
    class="rows street"
    items={desk.street.map(id => desk.printed.group(id))}
    id={group => group.id}
    name={group => group.name}
    label="On the street"
    on.move={drop(value)}
  >
    view row(group) { <StreetRow group={group}/> }
  </Sortable>
}

fn drop(dragged: sortable.Move<Id>) {
  place = move_to(desk.street, dragged.id, dragged.to.index)
  desk.change(it => it.found_at(place))
}

view StreetRow(group: Group) {
  <div class="street-row">
    <Tag id={group.id}/>
    if group.role is :float(is_immovable) {
      <label class="stuck">
        <input
          type="checkbox"
          aria-label="{group.name} can't move"
          checked={is_immovable}
          on.change={desk.change(it => it.update_group(Group { ..group, role: :float(checked) }))}
        />
        "Can't move"
      </label>
    }
    <button
      class="ghost icon small"
      aria-label="Take {group.name} off the street"
      on.click={desk.change(it => it.leave(group.id))}
    >
      <Icon name={icons.x}/>
    </button>
  </div>
}
