// Where the printed program is entered and corrected.
import icons { Icon }
import extra/sortable { Sortable }
import ./desk
import ./group_dialog { GroupDialog }
import ./handout
import ./moves { Id, move_to }
import ./new_parade_dialog { NewParadeDialog }
import ./program { Group }
import ./program_text { write_program }
import ./tags { Tag }

// The form for a new parade belongs to no parade and stays open, so only the parts of this step
// that have a group's form start over with each.
pub view ProgramStep() {
  var is_starting = false

  <header class="step-head">
    <hgroup>
      <h2>"The printed program"</h2>
      <p>"The order that everyone was promised. Drag a group to change its number."</p>
    </hgroup>
    <button on.click={@is_starting = true}>"New parade…"</button>
    <button
      data-tip="To paste into a new parade on another device"
      on.click={await handout.copy_out(write_program(desk.printed))}
    >
      "Copy the list"
    </button>
    <AddGroup key={desk.morning.serial}/>
  </header>
  <label class="parade-name">
    "Name of the parade"
    <input value={desk.printed.title} on.change={desk.change(it => it.set_title(value))}/>
  </label>
  <GroupList key={desk.morning.serial}/>
  if @is_starting { <NewParadeDialog on.close={@is_starting = false}/> }
}

view AddGroup() {
  var is_adding = false

  <button class="primary" on.click={@is_adding = true}>"Add a group…"</button>
  if @is_adding { <GroupDialog on.close={@is_adding = false}/> }
}

view GroupList() {
  var edited: Group? = none

  if desk.printed.groups.is_empty() {
    <p class="empty">"There are no groups yet. Add the one that leads."</p>
  }
  <Sortable
    class="rows program"
    items={desk.printed.groups}
    id={group => group.id}
    name={group => group.name}
    label="Printed program"
    on.move={drop(value)}
  >
    view row(group) {
      <div class="program-row">
        <div class="group">
          <Tag id={group.id}/>
          if desk.printed.closer == group.id {
            <span class="badge primary closes">"Closes the parade"</span>
          }
        </div>
        <span class="note wide-only">{group.note}</span>
        <button class="ghost icon" aria-label="Edit {group.name}" on.click={@edited = group}>
          <Icon name={icons.pencil}/>
        </button>
      </div>
    }
  </Sortable>
  if @edited is some(group) {
    <GroupDialog key={group.id} existing={group} on.close={@edited = none}/>
  }
}

fn drop(dragged: sortable.Move<Id>) {
  move = move_to(desk.printed.ids(), dragged.id, dragged.to.index)
  desk.change(it => it.reorder_program(move))
}
