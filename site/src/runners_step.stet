// The runners' instructions, which are ticked off in order as the runners report back.
import icons { Icon }
import ./desk
import ./handout { Handout, copy_out, with_warning }
import ./moves { Move }
import ./notices { EmptyStreet, Flags, Undecided }
import ./slips { Numbered, Slip }
import ./tags { Tag }

pub view RunnersStep() {
  // Printing ends the notice, but the browser may lay out the paper after that, or be canceled.
  var printed_warning: Text? = none
  live warning = desk.orders.void_warning() else @printed_warning
  live made = desk.morning.made_earlier.size + desk.morning.made.size

  fn print_sheet() {
    @printed_warning = @warning
    desk.hand_out_sheet(desk.morning)
  }

  if desk.street.is_empty() and @warning is none {
    <EmptyStreet/>
    return
  }

  if @warning is some(warning) { <p class="void">{warning}</p> }
  <header class="step-head">
    <hgroup>
      <h2>"Runners' instructions"</h2>
      <p class="summary">
        "{@made} done, {desk.moves_left} to go. Each move counts on the ones before it, so keep to the order."
      </p>
    </hgroup>
    <Handout
      is_offered={desk.moves_left > 0 or @warning is not none}
      on.copy={copy_sheet()}
      on.print={print_sheet()}
    />
  </header>
  <Flags/>
  <Undecided/>
  <ol class="slips">
    for at, card in desk.orders.cards() key card.slip.move.group {
      <SlipCard slip={card.slip} number={card.number} at={at}/>
    }
  </ol>
  if desk.street.is_empty() {
    <EmptyStreet/>
  } else if desk.moves_left == 0 {
    <div class="ready" role="status">
      <Icon name={icons.party_popper}/>
      <h2>"D'r Zoch kütt!"</h2>
      <p>"The street matches the settled lineup. Here comes the parade."</p>
      <button class="primary" on.click={desk.go_to(:announcer)}>"On to the announcer"</button>
    </div>
  }
}

action copy_sheet() {
  overlap if running

  desk.read_again()
  shown = copy desk.morning
  var text = with_warning(slips.message(desk.printed, desk.orders.left()))
  if desk.orders.void_warning() is some(warning) { text = "{warning}\n\n{text}" }
  if await copy_out(text) { desk.hand_out_sheet(shown) }
}

view SlipCard(slip: Slip, number: Int?, at: Size) {
  done = desk.morning.made.size
  name = if number is some(known) {
    "Move {known}"
  } else {
    "The move of {desk.printed.label(slip.move.group)}"
  }

  <li class="slip" class.done={at < done} class.next={at == done}>
    <span class="stub">
      if number is some(known) {
        <small>"Move "</small>"{known}"
      } else {
        <Icon name={icons.check}/>
      }
    </span>
    <div class="who"><Tag id={slip.move.group}/></div>
    <div class="errand">
      <p class="find">{slip.where_to_find(desk.printed)}</p>
      <p class="go">{slip.where_to_go(desk.printed)}</p>
    </div>
    <label class="tick">
      <input
        type="checkbox"
        aria-label="{name} is done"
        checked={at < done}
        disabled={at != done and at + 1 != done}
        on.change={
          if checked and number is some(known) {
            tick_off(Numbered { number: known, slip })
          } else {
            untick(slip.move)
          }
        }
      />
      "Done"
    </label>
  </li>
}

fn tick_off(reported: Numbered) { desk.change(it => it.tick_off(reported)) }

fn untick(move: Move) { desk.change(it => it.untick(move)) }
