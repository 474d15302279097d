// Where the marshal accepts harmless swaps and orders corrections.
import ./crossings { Crossings }
import ./desk
import ./difference_card { DifferenceCard }
import ./differences { differences_in }
import ./notices { EmptyStreet, Flags }
import ./send_dialog { SendDialog }

pub view DecideStep() {
  var is_sending = false
  live found = differences_in(desk.morning, desk.settled)

  if desk.street.is_empty() {
    <EmptyStreet/>
    return
  }

  <header class="step-head">
    <hgroup><h2>{headline()}</h2><p class="summary">{summary()}</p></hgroup>
    <button on.click={@is_sending = true}>"Send a group elsewhere…"</button>
    if desk.undecided.is_empty() {
      <button class="primary" on.click={desk.go_to(:runners)}>"On to the runners"</button>
    } else {
      <button class="primary" on.click={desk.order_the_rest()}>"Order all undecided moves"</button>
    }
  </header>
  if @is_sending { <SendDialog on.close={@is_sending = false}/> }
  <Flags/>
  <div class="board">
    <ul class="cards">
      for difference in @found { <DifferenceCard difference={difference}/> }
      if @found.is_empty() {
        <li class="empty">"Everyone who came is in the printed order. Alaaf!"</li>
      }
    </ul>
    <div class="overview"><Crossings/></div>
  </div>
}

fn headline() -> Text {
  staying = desk.street.size - desk.moves_left
  "{staying} of {desk.street.size.with_noun("group", "groups")} can stay put"
}

fn summary() -> Text {
  absent = desk.morning.absent().map(id => desk.printed.label(id))
  counts = "{desk.moves_left.with_noun("move", "moves")} to make, {desk.undecided.size} undecided."
  match absent.size {
    0 => counts
    1..=3 => "{counts} Absent: {absent.join(", ")}."
    else => "{counts} {absent.size} groups are absent."
  }
}
