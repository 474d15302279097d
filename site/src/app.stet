import icons { Icon }
import widgets/shortcuts
import widgets/tabs
import widgets/toasts
import widgets/tooltips
import ./announcer_step { AnnouncerStep }
import ./decide_step { DecideStep }
import ./desk { Step }
import ./lineup_step { LineupStep }
import ./notices { BringBack, Outdated, Welcome }
import ./program_step { ProgramStep }
import ./runners_step { RunnersStep }
import ./street_scene { StreetScene }

type Shortcut = undo | redo

view Page() {
  var listener = shortcuts.Listener()
  live commands = [
    shortcuts.Command { id: Shortcut.undo, label: "Undo", keys: "mod+z" },
    shortcuts.Command { id: Shortcut.redo, label: "Redo", keys: "mod+shift+z" },
  ]

  fn press(key: KeyEvent) {
    shortcut = @listener.press(key, @commands) else return
    match shortcut {
      :undo => desk.undo_last()
      :redo => desk.redo_last()
    }
  }

  <div on.keydown={press(event)}>
    <Masthead/>
    <StreetScene/>
    <tabs.Tabs
      id="steps"
      class="steps"
      aria-label="Steps"
      items={Step.all}
      selected={desk.step}
      on.select={desk.go_to(value)}
    >
      view label(step) { <StepLabel step={step}/> }
    </tabs.Tabs>
    <main>
      if desk.is_unreadable {
        <p class="alert danger" role="alert">
          "The saved parade couldn't be read, so this is the sample."
        </p>
      }
      <Outdated/>
      if desk.step is :program | :lineup or desk.street.is_empty() { <BringBack/> }
      if desk.is_sample and desk.step == :decide { <Welcome/> }
      <tabs.Panel id="steps">
        // A view that's keyed by the serial starts over with each parade, which closes its forms.
        match desk.step {
          :program => <ProgramStep/>
          :lineup => <LineupStep key={desk.morning.serial}/>
          :decide => <DecideStep key={desk.morning.serial}/>
          :runners => <RunnersStep key={desk.morning.serial}/>
          :announcer => <AnnouncerStep/>
        }
      </tabs.Panel>
    </main>
    <toasts.ToastList/>
    <tooltips.Tooltips/>
  </div>
}

view Masthead() {
  <header class="masthead" id="masthead">
    <hgroup>
      <h1>"Parade Lineup Put Right"</h1>
      <p>{desk.printed.title}</p>
    </hgroup>
    <button
      class="ghost icon"
      aria-label="Undo"
      data-tip="Undo"
      disabled={not desk.can_undo}
      on.click={desk.undo_last()}
    >
      <Icon name={icons.undo_2}/>
    </button>
    <button
      class="ghost icon"
      aria-label="Redo"
      data-tip="Redo"
      disabled={not desk.can_redo}
      on.click={desk.redo_last()}
    >
      <Icon name={icons.redo_2}/>
    </button>
  </header>
}

// The tabs never scroll away, so a flag that's raised far down a list is still seen here.
view StepLabel(step: Step) {
  icon = match step {
    :program => icons.scroll_text
    :lineup => icons.footprints
    :decide => icons.scale
    :runners => icons.list_checks
    :announcer => icons.megaphone
  }

  <Icon name={icon}/>
  {step.title}
  if step == :decide and not desk.settled.flags.is_empty() {
    <span class="badge warning"><Icon name={icons.flag}/>"{desk.settled.flags.size}"</span>
  }
  if step == :runners and desk.moves_left > 0 {
    <span class="badge primary">"{desk.moves_left}"</span>
  }
}
