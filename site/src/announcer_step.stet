// The revised list for the announcer.
import ./announcements { Call, calls_for }
import ./desk
import ./handout { CopyButton, PrintButton, copy_out }
import ./messages { announcers_message }
import ./notices { EmptyStreet, Flags, Undecided }
import ./tags { Tag }

pub view AnnouncerStep() {
  live calls = calls_for(desk.morning, desk.settled)
  live absent = desk.morning.absent()
  live changes = @calls.count(call => call.change is not none)

  if desk.street.is_empty() {
    <EmptyStreet/>
    return
  }

  <header class="step-head">
    <hgroup>
      <h2>"Announcer's list"</h2>
      <p class="summary">
        "{@calls.size.with_noun("group", "groups")} in order of march, "
        "with {@changes.with_noun("change", "changes")} to announce. "
        "The numbers are the printed ones."
      </p>
    </hgroup>
    <CopyButton
      on.click={copy_list(announcers_message(desk.printed, @calls, @absent, desk.undecided.size))}
    />
    <PrintButton on.print={desk.hand_out_list(desk.morning)}/>
  </header>
  <Flags/>
  <Undecided/>
  <ol class="calls">
    for call in @calls { <CallRow call={call}/> }
  </ol>
  if not @absent.is_empty() {
    <h3>"Not with us today"</h3>
    <ul class="rows absent">
      for id in @absent { <li><Tag id={id}/></li> }
    </ul>
  }
}

action copy_list(text: Text) {
  overlap if running

  shown = copy desk.morning
  if await copy_out(text) { desk.hand_out_list(shown) }
}

view CallRow(call: Call) {
  if not desk.printed.has(call.id) { return }
  <li class="call" class.changed={call.change is not none}>
    <Tag id={call.id}/>
    <p>
      if call.change is some(change) { <strong class="cue">{change.cue}</strong> }
      <span class="note">{desk.printed.group(call.id).note}</span>
    </p>
  </li>
}
