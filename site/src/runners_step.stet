// The runners' instructions, which are ticked off as the runners report back.
import icons { Icon }
import widgets/menus
import ./crew { RunnerId, max_runners }
import ./desk
import ./handout { CopyButton, PrintButton, copy_out }
import ./lots { Lot }
import ./messages { any_order, runners_message }
import ./moves { Move }
import ./notices { EmptyStreet, Flags, PaperWarnings, Undecided }
import ./numbering { Card }
import ./runner_dialog { RunnerDialog }
import ./slips { Numbered }
import ./tags { Tag }

pub view RunnersStep() {
  var is_adding = false
  live pages = desk.sheets.filter(lot => lot.needs_sheet())
  live made = desk.morning.made_earlier.size + desk.morning.made.size

  <div class.off-paper={not @pages.is_empty()}>
    <header class="step-head">
      <hgroup>
        <h2>"Runners' instructions"</h2>
        <p class="summary">"{@made} done, {desk.moves_left} to go. {any_order}"</p>
      </hgroup>
      <button disabled={desk.crew.runners.size == max_runners} on.click={@is_adding = true}>
        <Icon name={icons.user_plus}/>"Add a runner…"
      </button>
      <PrintButton
        is_offered={not @pages.is_empty()}
        on.print={desk.hand_out_sheets(desk.morning, @pages, is_on_paper: true)}
      />
    </header>
    <Flags/>
    <Undecided/>
  </div>
  for lot in desk.sheets key lot.runner.id { <RunnerSheet lot={lot}/> }
  <div class.off-paper={not @pages.is_empty()}>
    if desk.street.is_empty() {
      <EmptyStreet/>
    } else if desk.moves_left == 0 {
      <div class="ready" role="status">
        <Icon name={icons.party_popper}/>
        <h2>"D'r Zoch kütt!"</h2>
        <p>"The street matches the settled lineup. Here comes the parade."</p>
        <button class="primary" on.click={desk.go_to(:announcer)}>"On to the announcer"</button>
      </div>
    }
  </div>
  if @is_adding { <RunnerDialog on.close={@is_adding = false}/> }
}

view RunnerSheet(lot: Lot) {
  var is_editing = false
  live label = desk.crew.label(lot.runner)

  <section
    class="runner"
    class.page={lot.needs_sheet()}
    class.off-paper={not lot.needs_sheet()}
    aria-label={@label}
  >
    <p class="parade paper-only">{desk.printed.title}</p>
    if lot.void_warning() is some(warning) { <p class="void paper-only">{warning}</p> }
    <header>
      <hgroup>
        <h3>{@label}</h3>
        <p class="left">"{lot.left().size.with_noun("move", "moves")} left"</p>
      </hgroup>
      if lot.needs_sheet() {
        <CopyButton
          aria-label="Copy as a message to {@label}"
          on.click={copy_sheet(lot.runner.id)}
        />
      }
      if desk.crew.has(lot.runner.id) {
        <button class="ghost icon" aria-label="Edit {@label}" on.click={@is_editing = true}>
          <Icon name={icons.pencil}/>
        </button>
      }
    </header>
    if not lot.left().is_empty() {
      <p class="paper-only">{any_order}</p>
      <PaperWarnings/>
    }
    for job in lot.jobs() key job[0].slip.move.group { <Job cards={job}/> }
  </section>
  if @is_editing {
    <RunnerDialog key={lot.runner.id} existing={lot.runner} on.close={@is_editing = false}/>
  }
}

action copy_sheet(runner: RunnerId) {
  overlap if running

  desk.read_again()
  shown = copy desk.morning
  lot = desk.sheets.first_where(it => it.runner.id == runner) else return
  text = runners_message(desk.printed, lot, desk.undecided.size)
  if await copy_out(text) { desk.hand_out_sheets(shown, [lot], is_on_paper: false) }
}

view Job(cards: [Card]) {
  first = cards.first() else return
  group = first.slip.move.group

  <div class="job" class.off-paper={desk.handed_out.is_all_anothers(cards)}>
    <header>
      <h4>"A job of {cards.size.with_noun("move", "moves")}"</h4>
      if desk.crew.runners.size > 1 {
        <menus.Menu
          class="ghost small"
          aria-label="Give the job of {desk.printed.label(group)} to…"
        >
          view label() { "Give to…" }
          for runner in desk.crew.runners.filter(it => it.id != first.runner) {
            <menus.MenuItem on.click={desk.give(group, runner.id)}>{runner.name}</menus.MenuItem>
          }
        </menus.Menu>
      }
    </header>
    <ol class="slips">
      for card in cards key card.slip.move.group { <SlipCard card={card}/> }
    </ol>
  </div>
}

view SlipCard(card: Card) {
  (slip, number) = (card.slip, card.number())
  is_done = card.standing is :made(_)
  name = if number is some(known) {
    "Move {known}"
  } else {
    "The move of {desk.printed.label(slip.move.group)}"
  }

  <li
    class="slip"
    class.off-paper={desk.handed_out.is_anothers(card)}
    class.done={is_done}
    class.next={card.can_toggle and not is_done}
  >
    <span class="stub">
      if number is some(known) {
        <small>"Move "</small>"{known}"
      } else {
        <Icon name={icons.check}/>
      }
    </span>
    <div class="who"><Tag id={slip.move.group}/></div>
    <div class="errand">
      <p class="find">{slip.where_to_find(desk.printed)}</p>
      <p class="go">{slip.where_to_go(desk.printed)}</p>
    </div>
    <label class="tick">
      <input
        type="checkbox"
        aria-label="{name} is done"
        checked={is_done}
        disabled={not card.can_toggle}
        on.change={
          if checked and number is some(known) {
            tick_off(Numbered { number: known, slip })
          } else {
            untick(slip.move)
          }
        }
      />
      "Done"
    </label>
  </li>
}

fn tick_off(reported: Numbered) { desk.change(it => it.tick_off(reported)) }

fn untick(move: Move) { desk.change(it => it.untick(move)) }
