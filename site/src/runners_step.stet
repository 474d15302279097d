// The runners' instructions, which are ticked off as the runners report back.
import icons { Icon }
import ./crew { Runner, max_runners }
import ./desk
import ./handout { Handout, copy_out, with_warning }
import ./ledger { Card }
import ./moves { Move }
import ./notices { EmptyStreet, Flags, Undecided }
import ./runner_dialog { RunnerDialog }
import ./slips { Numbered }
import ./tags { Tag }

pub view RunnersStep() {
  // Printing ends the notice, but the browser may lay out the paper after that, or be canceled.
  var printed_warning: Text? = none
  var is_adding = false
  var edited: Runner? = none
  live warning = desk.orders.void_warning() else @printed_warning
  live made = desk.morning.made_earlier.size + desk.morning.made.size

  fn print_sheet() {
    @printed_warning = @warning
    desk.hand_out_sheet(desk.morning)
  }

  if @warning is some(warning) { <p class="void">{warning}</p> }
  <header class="step-head">
    <hgroup>
      <h2>"Runners' instructions"</h2>
      <p class="summary">"{@made} done, {desk.moves_left} to go. {slips.any_order}"</p>
    </hgroup>
    <button disabled={desk.crew.runners.size == max_runners} on.click={@is_adding = true}>
      <Icon name={icons.user_plus}/>"Add a runner…"
    </button>
    <Handout
      is_offered={desk.moves_left > 0 or @warning is not none}
      on.copy={copy_sheet()}
      on.print={print_sheet()}
    />
  </header>
  <Flags/>
  <Undecided/>
  for runner in desk.crew.runners {
    <section class="runner">
      <h3>{runner.name}</h3>
      <button class="ghost icon" aria-label="Edit {runner.name}" on.click={@edited = runner}>
        <Icon name={icons.pencil}/>
      </button>
    </section>
  }
  for job in desk.orders.jobs() key job[0].slip.move.group { <Job cards={job}/> }
  if desk.street.is_empty() {
    <EmptyStreet/>
  } else if desk.moves_left == 0 {
    <div class="ready" role="status">
      <Icon name={icons.party_popper}/>
      <h2>"D'r Zoch kütt!"</h2>
      <p>"The street matches the settled lineup. Here comes the parade."</p>
      <button class="primary" on.click={desk.go_to(:announcer)}>"On to the announcer"</button>
    </div>
  }
  if @is_adding { <RunnerDialog on.close={@is_adding = false}/> }
  if @edited is some(runner) {
    <RunnerDialog key={runner.id} existing={runner} on.close={@edited = none}/>
  }
}

action copy_sheet() {
  overlap if running

  desk.read_again()
  shown = copy desk.morning
  jobs = desk.orders.jobs().map(job => job.filter_map(card => card.to_make()))
  var text = with_warning(slips.message(desk.printed, jobs))
  if desk.orders.void_warning() is some(warning) { text = "{warning}\n\n{text}" }
  if await copy_out(text) { desk.hand_out_sheet(shown) }
}

view Job(cards: [Card]) {
  <div class="job">
    <h4>"A job of {cards.size.with_noun("move", "moves")}"</h4>
    <ol class="slips">
      for card in cards key card.slip.move.group { <SlipCard card={card}/> }
    </ol>
  </div>
}

view SlipCard(card: Card) {
  (slip, number) = (card.slip, card.number())
  is_done = card.standing is :made(_)
  name = if number is some(known) {
    "Move {known}"
  } else {
    "The move of {desk.printed.label(slip.move.group)}"
  }

  <li class="slip" class.done={is_done} class.next={card.can_toggle and not is_done}>
    <span class="stub">
      if number is some(known) {
        <small>"Move "</small>"{known}"
      } else {
        <Icon name={icons.check}/>
      }
    </span>
    <div class="who"><Tag id={slip.move.group}/></div>
    <div class="errand">
      <p class="find">{slip.where_to_find(desk.printed)}</p>
      <p class="go">{slip.where_to_go(desk.printed)}</p>
    </div>
    <label class="tick">
      <input
        type="checkbox"
        aria-label="{name} is done"
        checked={is_done}
        disabled={not card.can_toggle}
        on.change={
          if checked and number is some(known) {
            tick_off(Numbered { number: known, slip })
          } else {
            untick(slip.move)
          }
        }
      />
      "Done"
    </label>
  </li>
}

fn tick_off(reported: Numbered) { desk.change(it => it.tick_off(reported)) }

fn untick(move: Move) { desk.change(it => it.untick(move)) }
