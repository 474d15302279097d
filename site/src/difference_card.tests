// Reads the cards of immovable floats on random mornings, and checks their words against the
// street.
import random
import test_tabs { css }
import ./differences { differences_in }
import ./mornings { eventful_morning }
import ./page_helpers { open_with }
import ./parade { Parade }

with test_tabs

// The groups ahead of it on the street aren't those ahead of it in the program, late entries aside.
fn is_crossed(morning: Parade, float: Int) -> Bool {
  street = morning.street().filter(id => morning.printed.number(id) is not none)
  listed = morning.printed.ids().filter(id => street.has(id))
  at = street.find(float) else return false
  street[..at].sorted() != listed[..moves.place_of(listed, float)].sorted()
}

// A morning on which just one float stays put and has a card.
fn morning_with_card(seed: Int, crossed: Bool, must_part: Bool = false) -> (Parade, Int) {
  var rng = random.new(seed)
  loop {
    morning = eventful_morning(rng.below(1_000_000))
    cards = differences_in(morning, morning.settlement()).filter(it => it.status == :in_place)
    [card] = cards else continue
    if must_part and card.cause is not some(:parted(_, _)) { continue }
    if is_crossed(morning, card.id) == crossed { return (morning, card.id) }
  }
}

test "a float is called out of place just when a group is on the wrong side of it" {
  set_time_limit(2m)
  crossed = each(true, false)
  (morning, _) = morning_with_card(each(0..10), crossed)
  tab = open_with(morning)
  expect tab.has_text(css(".difference.in_place"), "out of place") == crossed
  expect tab.has_text(css(".difference.in_place"), "In the way") == crossed
}

test "what the card of a float that's in its place promises comes true on accepting it" {
  set_time_limit(2m)
  seed = each(0..12)
  (morning, float) = morning_with_card(seed, false, must_part: seed >= 10)
  tab = open_with(morning)
  (promise, flagged) = (tab.texts(css(".in_place .situation"))[0], tab.texts(css(".flag p")))
  movers = css(".difference.open .name, .difference.ordered .name")
  before = tab.texts(movers)
  tab.click("Accept {morning.printed.group(float).name}")
  after = tab.texts(movers)
  spared = promise.cut_text(", and ").1 else panic("nobody is named")
  expect after.size < before.size
  for name in before { expect spared.contains("{name} ") == not after.has(name) }

  if promise.strip_prefix("The plan parts it from its escort, ") is some(rest) {
    escort = rest.cut_text(". Accepting").0
    flag = "{morning.printed.label(float)} is separated from its escort, {escort}."
    expect flagged.has(flag) and not tab.texts(css(".flag p")).has(flag)
  }
}
