import widgets/tabs
import ./decide_step { DecideStep }
import ./desk { Step }
import ./lineup_step { LineupStep }
import ./street_scene { StreetScene }

view Page() {
  <div class="page">
    <header class="masthead">
      <hgroup>
        <h1>"Parade Lineup Put Right"</h1>
        <p>{desk.printed.title}</p>
      </hgroup>
    </header>
    <StreetScene/>
    <tabs.Tabs
      id="steps"
      class="steps"
      aria-label="Steps"
      items={Step.all}
      selected={desk.step}
      on.select={desk.go_to(value)}
    >
      view label(step) { {step.title} }
    </tabs.Tabs>
    <main>
      <tabs.Panel id="steps">
        match desk.step {
          :lineup => <LineupStep/>
          :decide => <DecideStep/>
        }
      </tabs.Panel>
    </main>
  </div>
}
