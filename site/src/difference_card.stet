// One difference, with what would come of accepting it and the buttons that decide it.
import icons { Icon }
import ./desk
import ./differences { Cause, Difference, Outlook }
import ./moves { Id, ahead_of }
import ./tags { Tag }

pub view DifferenceCard(difference: Difference) {
  (id, status) = (difference.id, difference.status)

  <li class="difference {status.name}">
    <div class="top">
      <Tag id={id}/>
      <span class="verdict">
        if difference.cause is some(:out_of_place) { "In the way" } else { {status.label} }
      </span>
    </div>
    <div class="details">
      <p class="situation">{situation(difference)}</p>
      if difference.if_accepted is some(outlook) { <Forecast outlook={outlook}/> }
    </div>
    if status is not :moved | :blocked { <Choices difference={difference}/> }
  </li>
}

fn situation(difference: Difference) -> Text {
  now = desk.printed.behind(ahead_of(desk.street, difference.id))
  settled = desk.printed.behind(ahead_of(desk.settled.lineup, difference.id))
  match difference.status {
    :open | :ordered if now == settled => "Stands {now}, and follows it to its new place."
    :open | :ordered => "Stands {now}.\nGoes {settled}."
    :in_place => explanation(difference.cause else panic("a float's card has a cause"))
    :blocked => "It's on the wrong side of another float that can't move. Marches {settled}."
    :moved | :accepted => "Marches {settled}."
  }
}

fn explanation(cause: Cause) -> Text {
  match cause {
    :out_of_place => "It's out of place and can't move, so others have to go round it."
    :parted(escort, spared) => "The plan parts it from its escort, {desk.printed.label(escort)}. Accepting it keeps them together, and {labels(spared)} needn't move."
    :replanned(spared) => "Accepting it plans the others again without regard to its place in the program, and {labels(spared)} needn't move."
  }
}

fn labels(ids: [Id]) -> Text { ids.map(id => desk.printed.label(id)).join(" and ") }

view Forecast(outlook: Outlook) {
  is_harmless = outlook.new_flags.is_empty()

  <p class="forecast" class.success={is_harmless} class.warning={not is_harmless}>
    <Icon name={if is_harmless { icons.circle_check } else { icons.triangle_alert }}/>
    <span>
      if is_harmless { "Harmless to accept." } else { "If you accept:" }
      for at, flag in outlook.new_flags key at { " {flag.sentence(desk.printed)}" }
      if outlook.moves_saved > 1 { " It saves {outlook.moves_saved} moves." }
      if outlook.moves_saved < 1 { " Others would have to move instead." }
    </span>
  </p>
}

view Choices(difference: Difference) {
  (id, status) = (difference.id, difference.status)
  name = desk.printed.group(id).name

  <div class="choices">
    if status is :ordered | :accepted {
      <button class="ghost" aria-label="Reopen {name}" on.click={desk.rule(id, none)}>
        "Reopen"
      </button>
    }
    <button
      class="accept"
      aria-label="Accept {name}"
      aria-pressed={status == :accepted}
      on.click={if status != :accepted { desk.rule(id, :accepted) }}
    >
      "Accept"
    </button>
    if difference.can_order {
      <button
        class="order"
        aria-label="Order move of {name}"
        aria-pressed={status == :ordered}
        on.click={if status != :ordered { desk.rule(id, :corrected) }}
      >
        "Order move"
      </button>
    }
  </div>
}
