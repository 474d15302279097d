// The desk's drawer: the work that's saved on the device, which all of the browser's tabs share.
import storage
import ./ledger { Ledger }
import ./parade { Parade }
import ./sample

// `on.outside_change` runs when another tab has changed the parade, or the one that was replaced.
pub helper drawer(on.outside_change) {
  live parade_slot =
    storage.slot("parade", sample.morning(), area: :unsent, on.outside_change: on.outside_change())

  // The parade as it was before the street was last cleared, or another took its place.
  live replaced_slot =
    storage.slot<Parade?>("replaced", none, area: :unsent, on.outside_change: on.outside_change())

  // Each parade's, by its serial. Whichever way a parade comes back, it finds all that was handed
  // out.
  live ledgers_slot = storage.slot("ledgers", Map<Int, Ledger>(), area: :unsent)

  pub live morning = @parade_slot.value
  pub live replaced = @replaced_slot.value
  pub live is_unreadable = @parade_slot.is_unreadable
  pub live printed = @morning.printed

  // An older page saved its sheets without their groups' numbers, so `ledger` takes those from the
  // program. They have to be saved before the program changes, or they'd change along with it.
  live ledger_as_saved = @ledgers_slot.value.get(@morning.serial) else Ledger()
  pub live ledger = @ledger_as_saved.with_assumed_numbers(@printed)

  fn save_assumed_numbers() {
    if @ledger == @ledger_as_saved { return }
    shown = copy @morning
    @ledgers_slot.change(it => {
      if it.get(shown.serial) is some(newest) {
        it[shown.serial] = newest.with_assumed_numbers(shown.printed)
      }
    })
  }

  // This tab may have slept through another's work.
  pub fn read_again() {
    @parade_slot.read_again()
    @replaced_slot.read_again()
    @ledgers_slot.read_again()
  }

  // The change is meant for the parade that has this serial. Another tab may have replaced that one
  // unheard, and then this changes nothing and gives false.
  pub fn change_parade(serial: Int, make_change: pure fn(edit Parade)) -> Bool {
    save_assumed_numbers()
    @parade_slot.change(it => if it.serial == serial { make_change(edit it) })
    @morning.serial == serial
  }

  // The parade that's `kept` is saved first, so that a crash in between can't lose it.
  pub fn replace_parade(next: Parade, kept: Parade?) {
    save_assumed_numbers()
    if kept != @replaced { @replaced_slot.set(kept) }
    @parade_slot.set(next)
  }

  pub fn change_ledger(serial: Int, make_change: pure fn(edit Ledger)) {
    @ledgers_slot.change(it => make_change(edit it.get_or_insert(serial, Ledger())))
  }

  // Gives a new parade's serial, and drops the ledgers of those that can't come back any more.
  pub fn open_ledger(can_undo: Bool) -> Int {
    (present, kept) = (@morning.serial, @replaced?.serial)
    @ledgers_slot.change(it => {
      serial = max(it.keys().max() else 0, present) + 1
      if not can_undo { it.retain((other, _) => other == present or other == kept) }
      it[serial] = Ledger()
      serial
    })
  }
}
