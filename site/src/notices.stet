// The warnings and hints that several steps share.
import icons { Icon }
import ./desk
import ./new_parade_dialog { NewParadeDialog }
import ./remedies { remedy_for }
import ./rulings { Ruling }

pub view Welcome() {
  var is_starting = false

  <div class="notice">
    <p>
      <b>"This sample parade has queued up wrong. "</b>
      "Accept a difference and it's announced, or order the move and a runner puts it right."
    </p>
    <button class="small" on.click={@is_starting = true}>"Start your own…"</button>
  </div>
  if @is_starting { <NewParadeDialog on.close={@is_starting = false}/> }
}

pub view BringBack() {
  kept = desk.replaced else return

  <div class="notice kept">
    <p>
      "Cleared or replaced by mistake? “{kept.printed.title}” is kept as it was, "
      "with {kept.start.size.with_noun("group", "groups")} on the street."
    </p>
    <button class="small" on.click={desk.bring_back()}>"Bring it back"</button>
  </div>
}

pub view Outdated() {
  <div role="status">
    if not desk.outdated_sheets.is_empty() {
      <div class="notice outdated runners">
        <Icon name={icons.triangle_alert}/>
        <p tabindex="0">
          <b>
            "The runners' {if desk.outdated_sheets.size == 1 { "sheet is" } else { "sheets are" }} out of date."
          </b>
          for lot in desk.outdated_sheets key lot.runner.id {
            <span class="part">
              <b>" {desk.crew.label(lot.runner)}:"</b>
              if lot.void_warning() is some(warning) { " {warning}" }
              if lot.new_warning() is some(warning) { " {warning}" }
              if lot.is_renumbered { " Groups were renumbered." }
            </span>
          }
        </p>
      </div>
    }
    if desk.is_list_outdated {
      <div class="notice outdated announcer">
        <Icon name={icons.triangle_alert}/>
        <p><b>"The announcer's list is out of date."</b>" Hand it out again."</p>
      </div>
    }
  </div>
}

pub view EmptyStreet() {
  <div class="empty">
    <p>"Nobody is on the street yet."</p>
    <button class="primary" on.click={desk.go_to(:lineup)}>"Tap in the lineup"</button>
  </div>
}

pub view Flags() {
  <div class="flags" role="status">
    for at, flag in desk.settled.flags key at {
      <div class="notice flag">
        <Icon name={icons.flag}/>
        <p>{flag.sentence(desk.printed)}</p>
        if remedy_for(desk.morning, desk.settled, flag) is some(remedy) {
          <button on.click={desk.rule(remedy.group, remedy.verdict)}>{offer(remedy)}</button>
        }
      </div>
    }
  </div>
}

fn offer(remedy: Ruling) -> Text {
  group = desk.printed.label(remedy.group)
  if remedy.verdict is :sent(leader) { return "Send {group} {desk.printed.behind(leader)}" }
  "Move {group} after all"
}

fn undecided_warning() -> Text {
  "This sheet counts on {desk.undecided.size.with_noun("proposed move", "proposed moves")} that you haven't ordered yet."
}

// What Flags and Undecided say, for a sheet that has a page to itself.
pub view PaperWarnings() {
  for at, flag in desk.settled.flags key at {
    <p class="notice on-paper">{flag.sentence(desk.printed)}</p>
  }
  if not desk.undecided.is_empty() { <p class="notice on-paper">{undecided_warning()}</p> }
}

pub view Undecided() {
  if desk.undecided.is_empty() { return }
  <div class="notice undecided">
    <p>{undecided_warning()}</p>
    <button on.click={desk.order_the_rest()}>"Order all undecided moves"</button>
  </div>
}
