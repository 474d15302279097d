// The runners' instructions, which are ticked off in order as the runners report back.
import icons { Icon }
import ./desk
import ./handout { Handout }
import ./notices { EmptyStreet, Flags, Undecided }
import ./slips { Numbered, Slip, slips_for }
import ./tags { Tag }

pub view RunnersStep() {
  live all = slips_for(desk.morning.start, desk.settled.moves)
  live left = List<Slip>() + @all[@all.size - desk.moves_left..]
  live made = desk.morning.done_earlier + desk.morning.done

  if desk.street.is_empty() {
    <EmptyStreet/>
    return
  }

  <header class="step-head">
    <hgroup>
      <h2>"Runners' instructions"</h2>
      <p class="summary">
        "{@made} done, {desk.moves_left} to go. Each move counts on the ones before it, so keep to the order."
      </p>
    </hgroup>
    if desk.moves_left > 0 {
      <Handout text={slips.message(desk.printed, @left, @made + 1)}/>
    }
  </header>
  <Flags/>
  <Undecided/>
  <ol class="slips">
    for at, slip in @all key slip.move.group { <SlipCard slip={slip} at={at}/> }
  </ol>
  if desk.moves_left == 0 {
    <div class="ready" role="status">
      <Icon name={icons.party_popper}/>
      <h2>"D'r Zoch kütt!"</h2>
      <p>"The street matches the settled lineup. Here comes the parade."</p>
      <button class="primary" on.click={desk.go_to(:announcer)}>"On to the announcer"</button>
    </div>
  }
}

view SlipCard(slip: Slip, at: Size) {
  (done, number) = (desk.morning.done, desk.morning.done_earlier + at + 1)

  <li class="slip" class.done={at < done} class.next={at == done}>
    <span class="stub"><small>"Move "</small>"{number}"</span>
    <div class="who"><Tag id={slip.move.group}/></div>
    <div class="errand">
      <p class="find">{slip.where_to_find(desk.printed)}</p>
      <p class="go">{slip.where_to_go(desk.printed)}</p>
    </div>
    <label class="tick">
      <input
        type="checkbox"
        aria-label="Move {number} is done"
        checked={at < done}
        disabled={at != done and at + 1 != done}
        on.change={if checked { tick_off(Numbered { number, slip }) } else { untick(at) }}
      />
      "Done"
    </label>
  </li>
}

fn tick_off(reported: Numbered) { desk.change(it => it.tick_off(reported)) }

fn untick(at: Size) { desk.change(it => it.set_done(at)) }
