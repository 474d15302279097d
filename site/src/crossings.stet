// The street and the settled lineup side by side, with a streamer from each group to its place.
import icons { Icon }
import ./desk
import ./differences { Status, status_of }
import ./moves { Id, place_of }
import ./tags { Number }

// A row's height in the drawing's own units. The drawing is stretched to fit the lists.
const row_height = 10

pub view Crossings() {
  <figure class="crossings">
    <h3>"On the street now"</h3>
    <h3 class="right">"Settled lineup"</h3>
    <ol class="now">
      for id in desk.street { <Row id={id} is_flagged={false}/> }
    </ol>
    <div class="streamers">
      <svg
        viewBox="0 0 100 {desk.street.size * row_height}"
        preserveAspectRatio="none"
        aria-hidden="true"
      >
        for from, id in desk.street key id {
          (start, end) = (middle(from), middle(place_of(desk.settled.lineup, id)))
          <path
            class="streamer {status(id).name}"
            data-group="{id}"
            d="M0 {start}C55 {start} 45 {end} 100 {end}"
          />
        }
      </svg>
    </div>
    <ol class="settled">
      for id in desk.settled.lineup {
        <Row id={id} is_flagged={desk.settled.flags.any(flag => flag.groups().has(id))}/>
      }
    </ol>
    <figcaption>
      for shown in [Status.in_place, Status.open, Status.ordered, Status.accepted] {
        <span class="key {shown.name}">{shown.label}</span>
      }
    </figcaption>
  </figure>
}

fn middle(place: Int) -> Int { place * row_height + row_height / 2 }

fn status(id: Id) -> Status { status_of(desk.morning, desk.settled, id) }

view Row(id: Id, is_flagged: Bool) {
  if not desk.printed.has(id) { return }
  <li class="entry {status(id).name}" class.flagged={is_flagged}>
    <Number id={id}/>
    <span class="name">{desk.printed.group(id).name}</span>
    if is_flagged { <Icon name={icons.flag}/> }
  </li>
}
