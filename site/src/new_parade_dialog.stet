// Starts another parade, from a pasted program, from nothing or from the sample.
import widgets/dialog
import ./desk
import ./parade { Parade }
import ./program_text { read_program }
import ./sample

pub view NewParadeDialog(on.close) {
  var title = ""
  var lines = ""
  var problem = ""

  fn start() {
    printed = read_program(
      if @title.is_blank() { "Our parade" } else { @title.trim() },
      @lines,
    ) catch e {
      @problem = e.reason
      return
    }

    begin(Parade(printed))
  }

  fn begin(fresh: Parade) {
    desk.start_afresh(fresh)
    on.close()
    desk.go_to(:program)
  }

  <dialog.AlertDialog aria-label="A new parade" on.close={on.close()}>
    <form on.submit={start()}>
      <h2>"A new parade"</h2>
      <p>
        "This takes the place of the present program, lineup and decisions, which you can bring back."
      </p>
      <label>"Its name" <input placeholder="Our parade" value={edit @title}/></label>
      <label>
        "Its groups, one to a line"
        <textarea
          rows="6"
          aria-label="Its groups"
          style.max-height="40dvh"
          placeholder="Spillmannszoch; band; Sing along!\nWagenengel; escort\nEt Dömche; float"
          value={edit @lines}
        ></textarea>
        <small>
          "Write name; kind; announcer's note, or paste those columns from a spreadsheet. "
          "The kinds are walking group, band, float, immovable float and escort. "
          "An escort belongs to the nearest float, unless you write “escort of 5”. "
          "You can also leave this empty, and add groups one by one."
        </small>
      </label>
      if not @problem.is_empty() { <p class="alert danger" role="alert">{@problem}</p> }
      <footer>
        <button type="button" class="ghost" on.click={begin(sample.morning())}>
          "Use the sample"
        </button>
        <button type="button" on.click={on.close()}>"Cancel"</button>
        <button class="primary">"Start"</button>
      </footer>
    </form>
  </dialog.AlertDialog>
}
