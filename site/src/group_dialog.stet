// The form for one group, whether it's new or already in the program.
import unicode
import widgets/dialog
import ./desk
import ./program { Group, Kind, Role }

pub view GroupDialog(existing: Group? = none, is_late_entry: Bool = false, on.close) {
  var name: Text = existing?.name else ""
  var note: Text = existing?.note else ""
  var kind = existing?.role.kind() else Kind.walkers
  var is_immovable = existing?.role is some(:float(true))
  var escorted = if existing?.role is some(:escort(float)) { "{float}" } else { "" }

  live floats = desk.printed.groups.filter(it => it.role is :float(_) and it.id != existing?.id)
  live role: Role? = match @kind {
    :walkers => :walkers
    :band => :band
    :float => :float(@is_immovable)
    :escort => @floats.first_where(it => "{it.id}" == @escorted).map(it => Role.escort(it.id))
  }

  fn save() {
    chosen = copy (@role else return)
    (called, said) = (Text(unicode.trim(@name)), Text(unicode.trim(@note)))
    if existing is some(group) and group.role == chosen {
      desk.change(it => it.reword_group(group.id, called, said))
    } else if existing is some(group) {
      desk.change(it => it.update_group(Group { ..group, name: called, role: chosen, note: said }))
    } else {
      is_late = is_late_entry
      desk.change(it => it.add_group(called, chosen, said, is_late))
    }

    on.close()
  }

  fn delete(id: Int) {
    desk.change(it => it.remove_group(id))
    on.close()
  }

  title = if existing is not none {
    "Edit the group"
  } else if is_late_entry {
    "A late entry"
  } else {
    "A new group"
  }

  <dialog.AlertDialog aria-label={title} on.close={on.close()}>
    <form on.submit={save()}>
      <h2>{title}</h2>
      <label>"Name" <input autofocus value={edit @name}/></label>
      <label>
        "Kind"
        <select value={edit @kind}>
          for choice in Kind.all { <option value={choice.name}>{choice.label()}</option> }
        </select>
      </label>
      if @kind == :float {
        <label>
          <input type="checkbox" checked={edit @is_immovable}/>"It can't move out of line"
        </label>
      }
      if @kind == :escort {
        <label>
          "Its float"
          <select value={edit @escorted}>
            <option value="">
              {if @floats.is_empty() { "Add a float first" } else { "Choose a float" }}
            </option>
            for float in @floats { <option value="{float.id}">{float.name}</option> }
          </select>
        </label>
      }
      <label>"What the announcer says" <input value={edit @note}/></label>
      <footer>
        if existing is some(group) {
          <button type="button" class="ghost danger" on.click={delete(group.id)}>"Delete"</button>
        }
        <button type="button" on.click={on.close()}>"Cancel"</button>
        <button class="primary" disabled={unicode.trim(@name).is_empty() or @role is none}>
          "Save"
        </button>
      </footer>
    </form>
  </dialog.AlertDialog>
}
