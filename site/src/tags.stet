// The small marks that identify a group wherever it's shown.
import icons { Icon }
import ./desk
import ./figure { Figure }
import ./moves { Id }

// The group's printed number, with a padlock if it can't move.
pub view Number(id: Id) {
  if not desk.printed.has(id) { return }

  is_immovable = desk.printed.is_immovable(id)

  <span class="plate" class.immovable={is_immovable}>
    if desk.printed.number(id) is some(number) { "{number}" } else { "+" }
    if is_immovable { <Icon name={icons.lock}/> }
  </span>
}

// The group's number, picture, name and kind, to go in a row.
pub view Tag(id: Id) {
  if not desk.printed.has(id) { return }

  group = desk.printed.group(id)

  <span class="tag">
    <Number id={id}/>
    <Figure group={group}/>
    <span class="words">
      <b class="name">{group.name}</b>
      <small class="kind">{desk.printed.description(id)}</small>
    </span>
  </span>
}
