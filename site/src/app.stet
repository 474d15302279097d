import icons { Icon }
import widgets/tabs
import widgets/toasts
import ./announcer_step { AnnouncerStep }
import ./decide_step { DecideStep }
import ./desk { Step }
import ./lineup_step { LineupStep }
import ./runners_step { RunnersStep }
import ./street_scene { StreetScene }

view Page() {
  <div class="page">
    <header class="masthead">
      <hgroup>
        <h1>"Parade Lineup Put Right"</h1>
        <p>{desk.printed.title}</p>
      </hgroup>
    </header>
    <StreetScene/>
    <tabs.Tabs
      id="steps"
      class="steps"
      aria-label="Steps"
      items={Step.all}
      selected={desk.step}
      on.select={desk.go_to(value)}
    >
      view label(step) { <StepLabel step={step}/> }
    </tabs.Tabs>
    <main>
      <tabs.Panel id="steps">
        match desk.step {
          :lineup => <LineupStep/>
          :decide => <DecideStep/>
          :runners => <RunnersStep/>
          :announcer => <AnnouncerStep/>
        }
      </tabs.Panel>
    </main>
    <toasts.ToastList/>
  </div>
}

// The tabs never scroll away, so a flag that's raised far down a list is still seen here.
view StepLabel(step: Step) {
  {step.title}
  if step == :decide and not desk.settled.flags.is_empty() {
    <span class="badge warning"><Icon name={icons.flag}/>"{desk.settled.flags.size}"</span>
  }
  if step == :runners and desk.moves_left > 0 {
    <span class="badge primary">"{desk.moves_left}"</span>
  }
}
