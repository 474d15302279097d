// Lets the marshal give an order that the page didn't propose.
import widgets/dialog
import ./desk

pub view SendDialog(on.close) {
  var chosen = ""
  var leader = ""

  fn send() {
    desk.rule(@chosen.to_int() else return, :sent(@leader.to_int()))
    on.close()
  }

  <dialog.Dialog aria-label="Send a group elsewhere" on.close={on.close()}>
    <form on.submit={send()}>
      <h2>"Send a group elsewhere"</h2>
      <label>
        "Group"
        <select value={edit @chosen}>
          <option value="">"Choose a group"</option>
          for id in desk.settled.lineup {
            if desk.printed.is_immovable(id) { continue }
            <option value="{id}">{desk.printed.label(id)}</option>
          }
        </select>
      </label>
      <label>
        "Goes"
        <select value={edit @leader}>
          <option value="">{desk.printed.behind(none)}</option>
          for id in desk.settled.lineup { <option value="{id}">{desk.printed.behind(id)}</option> }
        </select>
      </label>
      <footer>
        <button type="button" on.click={on.close()}>"Cancel"</button>
        <button class="primary" disabled={@chosen.is_empty() or @chosen == @leader}>
          "Send it"
        </button>
      </footer>
    </form>
  </dialog.Dialog>
}
