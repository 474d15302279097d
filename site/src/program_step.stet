// Where the printed program is entered and corrected.
import icons { Icon }
import extra/sortable { Sortable }
import ./desk
import ./group_dialog { GroupDialog }
import ./handout
import ./moves { Id, move_to }
import ./new_parade_dialog { NewParadeDialog }
import ./program { Group }
import ./program_text { write_program }
import ./tags { Tag }

type Form = adding | editing(Group) | new_parade

pub view ProgramStep() {
  var open_form: Form? = none

  // The form for a new parade belongs to none, so it can stay.
  task close_group_form {
    restart on desk.morning.serial

    if @open_form is some(:adding | :editing(_)) { @open_form = none }
  }

  <header class="step-head">
    <hgroup>
      <h2>"The printed program"</h2>
      <p>"The order that everyone was promised. Drag a group to change its number."</p>
    </hgroup>
    <button on.click={@open_form = :new_parade}>"New parade…"</button>
    <button
      data-tip="To paste into a new parade on another device"
      on.click={await handout.copy_out(write_program(desk.printed))}
    >
      "Copy the list"
    </button>
    <button class="primary" on.click={@open_form = :adding}>"Add a group…"</button>
  </header>
  <label class="parade-name">
    "Name of the parade"
    <input value={desk.printed.title} on.change={desk.change(it => it.set_title(value))}/>
  </label>
  if desk.printed.groups.is_empty() {
    <p class="empty">"There are no groups yet. Add the one that leads."</p>
  }
  <Sortable
    class="rows program"
    items={desk.printed.groups}
    id={group => group.id}
    name={group => group.name}
    label="Printed program"
    on.move={drop(value)}
  >
    view row(group) {
      <div class="program-row">
        <div class="group">
          <Tag id={group.id}/>
          if desk.printed.closer == group.id {
            <span class="badge primary closes">"Closes the parade"</span>
          }
        </div>
        <span class="note wide-only">{group.note}</span>
        <button
          class="ghost icon"
          aria-label="Edit {group.name}"
          on.click={@open_form = :editing(group)}
        >
          <Icon name={icons.pencil}/>
        </button>
      </div>
    }
  </Sortable>
  if @open_form is some(shown) {
    match shown {
      :new_parade => <NewParadeDialog on.close={@open_form = none}/>
      :adding => <GroupDialog on.close={@open_form = none}/>
      :editing(group) => <GroupDialog key={group.id} existing={group} on.close={@open_form = none}/>
    }
  }
}

fn drop(dragged: sortable.Move<Id>) {
  move = move_to(desk.printed.ids(), dragged.id, dragged.to.index)
  desk.change(it => it.reorder_program(move))
}
