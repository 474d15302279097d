// The warnings and hints that several steps share.
import icons { Icon }
import ./desk

pub view EmptyStreet() {
  <div class="empty">
    <p>"Nobody is on the street yet."</p>
    <button class="primary" on.click={desk.go_to(:lineup)}>"Tap in the lineup"</button>
  </div>
}

pub view Flags() {
  <div class="flags" role="status">
    for at, flag in desk.settled.flags key at {
      <div class="notice flag">
        <Icon name={icons.flag}/>
        <p>{flag.sentence(desk.printed)}</p>
      </div>
    }
  </div>
}
