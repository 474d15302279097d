// The warnings and hints that several steps share.
import icons { Icon }
import ./desk

pub view EmptyStreet() {
  <div class="empty">
    <p>"Nobody is on the street yet."</p>
    <button class="primary" on.click={desk.go_to(:lineup)}>"Tap in the lineup"</button>
  </div>
}

pub view Flags() {
  <div class="flags" role="status">
    for at, flag in desk.settled.flags key at {
      <div class="notice flag">
        <Icon name={icons.flag}/>
        <p>{flag.sentence(desk.printed)}</p>
      </div>
    }
  </div>
}

pub view Undecided() {
  if desk.undecided.is_empty() { return }
  <div class="notice undecided">
    <p>
      "This sheet counts on {desk.undecided.size.with_noun("proposed move", "proposed moves")} that you haven't ordered yet."
    </p>
    <button on.click={desk.order_the_rest()}>"Order all undecided moves"</button>
  </div>
}
