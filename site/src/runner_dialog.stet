// The form for one runner, whether he's new or not.
import widgets/dialog
import ./crew { Objection, Runner }
import ./desk

pub view RunnerDialog(existing: Runner? = none, on.close) {
  var name: Text = existing?.name else ""
  var objection: Objection? = none

  fn save() {
    @objection = desk.crew.objection(@name, renamed: existing?.id)
    if @objection is not none { return }
    if existing is some(runner) {
      desk.rename_runner(runner.id, @name)
    } else {
      desk.add_runner(@name)
    }

    on.close()
  }

  fn remove(runner: Runner) {
    desk.remove_runner(runner.id)
    on.close()
  }

  title = if existing is none { "A new runner" } else { "Edit the runner" }

  <dialog.AlertDialog aria-label={title} on.close={on.close()}>
    <form on.submit={save()}>
      <h2>{title}</h2>
      <label>"Name" <input autofocus value={edit @name}/></label>
      if @objection is some(objection) {
        <p class="alert danger" role="alert">{objection.sentence}</p>
      }
      <footer>
        if existing is some(runner) and desk.crew.runners.size > 1 {
          <button type="button" class="ghost danger" on.click={remove(runner)}>"Remove"</button>
        }
        <button type="button" on.click={on.close()}>"Cancel"</button>
        <button class="primary">"Save"</button>
      </footer>
    </form>
  </dialog.AlertDialog>
}
