// The form for one group, whether it's new or already in the program.
import unicode
import widgets/dialog
import ./desk
import ./program { Group, Kind, Role }

pub view GroupDialog(existing: Group? = none, is_late_entry: Bool = false, on.close) {
  var name: Text = existing?.name else ""
  var note: Text = existing?.note else ""
  var kind = existing?.role.kind() else Kind.walkers
  var is_immovable = existing?.role is some(:float(true))
  var escorted = if existing?.role is some(:escort(float)) { "{float}" } else { "" }

  // Another tab may move the mark while this is open, so saving only passes on a change of it.
  var did_close = existing is some(group) and desk.printed.closer == group.id
  var closes = @did_close

  live floats = desk.printed.groups.filter(it => it.role is :float(_) and it.id != existing?.id)
  live role: Role? = match @kind {
    :walkers => :walkers
    :band => :band
    :float => :float(@is_immovable)
    :escort => @floats.first_where(it => "{it.id}" == @escorted).map(it => Role.escort(it.id))
  }

  fn save() {
    chosen = copy (@role else return)
    (called, said) = (Text(unicode.trim(@name)), Text(unicode.trim(@note)))
    (before, is_late) = (copy existing, is_late_entry)
    new_mark: Bool? = if @closes == @did_close { none } else { @closes }
    desk.change(it => {
      id = if before is some(group) {
        it.edit_group(group, called, chosen, said)
        group.id
      } else {
        it.add_group(called, chosen, said, is_late)
      }

      if new_mark is some(is_marked) { it.mark(id, is_marked) }
    })

    on.close()
  }

  fn delete(id: Int) {
    desk.change(it => it.remove_group(id))
    on.close()
  }

  title = if existing is not none {
    "Edit the group"
  } else if is_late_entry {
    "A late entry"
  } else {
    "A new group"
  }

  <dialog.AlertDialog aria-label={title} on.close={on.close()}>
    <form on.submit={save()}>
      <h2>{title}</h2>
      <label>"Name" <input autofocus value={edit @name}/></label>
      <label>
        "Kind"
        <select value={edit @kind}>
          for choice in Kind.all { <option value={choice.name}>{choice.label()}</option> }
        </select>
      </label>
      if @kind == :float {
        <label>
          <input type="checkbox" checked={edit @is_immovable}/>"It can't move out of line"
        </label>
      }
      if @kind == :escort {
        <label>
          "Its float"
          <select value={edit @escorted}>
            <option value="">
              {if @floats.is_empty() { "Add a float first" } else { "Choose a float" }}
            </option>
            for float in @floats { <option value="{float.id}">{float.name}</option> }
          </select>
        </label>
      }
      if not (existing?.is_late_entry else is_late_entry) {
        <label><input type="checkbox" checked={edit @closes}/>"It closes the parade"</label>
      }
      <label>"What the announcer says" <input value={edit @note}/></label>
      <footer>
        if existing is some(group) {
          <button type="button" class="ghost danger" on.click={delete(group.id)}>"Delete"</button>
        }
        <button type="button" on.click={on.close()}>"Cancel"</button>
        <button class="primary" disabled={unicode.trim(@name).is_empty() or @role is none}>
          "Save"
        </button>
      </footer>
    </form>
  </dialog.AlertDialog>
}
