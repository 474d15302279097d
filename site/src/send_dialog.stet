// Lets the marshal give an order that the page didn't propose.
import widgets/dialog
import ./desk

pub view SendDialog(on.close) {
  var chosen = ""
  var leader = ""

  // Another tab may take either group off the street, or mark a breakdown, while this is open.
  live movable = desk.settled.lineup.filter(id => not desk.printed.is_immovable(id))
  live can_send = @chosen != @leader
    and @movable.any(id => "{id}" == @chosen)
    and (@leader.is_empty() or desk.street.any(id => "{id}" == @leader))

  fn send() {
    desk.rule(@chosen.to_int() else return, :sent(@leader.to_int()))
    on.close()
  }

  <dialog.Dialog aria-label="Send a group elsewhere" on.close={on.close()}>
    <form on.submit={send()}>
      <h2>"Send a group elsewhere"</h2>
      <label>
        "Group"
        <select value={edit @chosen}>
          <option value="">"Choose a group"</option>
          for id in @movable { <option value="{id}">{desk.printed.label(id)}</option> }
        </select>
      </label>
      <label>
        "Goes"
        <select value={edit @leader}>
          <option value="">{desk.printed.behind(none)}</option>
          for id in desk.settled.lineup { <option value="{id}">{desk.printed.behind(id)}</option> }
        </select>
      </label>
      <footer>
        <button type="button" on.click={on.close()}>"Cancel"</button>
        <button class="primary" disabled={not @can_send}>"Send it"</button>
      </footer>
    </form>
  </dialog.Dialog>
}
