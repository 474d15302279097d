// A picture of the street as it stands now.
import ./desk
import ./differences { status_of }
import ./figure { Figure }
import ./tags { Number }

pub view StreetScene() {
  <div
    class="scene"
    role="img"
    aria-label="The street, with the head of the parade on the left"
    tabindex="0"
  >
    <div
      class="road"
      class.marching={desk.step == :runners and desk.moves_left == 0}
      style.--count="{max(desk.street.size, 1)}"
    >
      <span class="head">"← Head of the parade"</span>
      // The elements keep the program's order, so that a group slides along when it moves.
      for group in desk.printed.groups {
        place = desk.street.find(group.id) else continue
        <div
          class="stand {status_of(desk.morning, desk.settled, group.id).name}"
          style.--place="{place}"
          data-place="{place}"
          title={group.name}
        >
          <Figure group={group}/>
          <Number id={group.id}/>
        </div>
      }
    </div>
  </div>
}
