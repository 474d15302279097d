import ./desk
import ./street_scene { StreetScene }

view Page() {
  <div class="page">
    <header class="masthead">
      <hgroup>
        <h1>"Parade Lineup Put Right"</h1>
        <p>{desk.printed.title}</p>
      </hgroup>
    </header>
    <StreetScene/>
  </div>
}
