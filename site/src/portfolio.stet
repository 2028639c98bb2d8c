// The player's alphabet, which the browser keeps, and its earlier versions.
import storage
import extra/undo
import ./alphabet { Alphabet }
import ./spelling { read_alphabet, spell }
import ./stroke { Stroke }
import ./things { Thing }

// Undo is forgotten when another tab changes the alphabet, or it would erase that tab's work.
live saved = storage.slot("alphabet", "", on.outside_change: forget_history())
pub live alphabet = read_alphabet(@saved.value)
pub var history = undo.History<Alphabet>.new()

fn forget_history() { @history.clear() }

// Every change starts from this, since a tab that was asleep hasn't heard what the others saved.
fn newest() -> Alphabet {
  @saved.read_again()
  @alphabet
}

// Whether a sign is still as this tab last saw it.
pub fn still_has(thing: Thing, stroke: Stroke) -> Bool { newest().signs.get(thing) == stroke }

// Returns false if the stroke isn't allowed for that thing.
pub fn set_sign(thing: Thing, stroke: Stroke) -> ignorable Bool {
  var changed = newest()
  is_allowed = changed.set(thing, stroke)
  save(changed)
  is_allowed
}

pub fn erase(thing: Thing) {
  var changed = newest()
  changed.erase(thing)
  save(changed)
}

pub fn adopt(offered: Alphabet) {
  var changed = newest()
  changed.adopt(offered)
  save(changed)
}

fn save(changed: Alphabet) {
  if changed == @alphabet { return }
  @history.record(@alphabet)
  @saved.set(spell(changed))
}

pub type Direction = back | forward

// Undoes or redoes a step, and returns the things whose signs that changed.
pub fn retrace(direction: Direction) -> List<Thing> {
  var restored = newest()
  match direction {
    :back => @history.undo(edit restored)
    :forward => @history.redo(edit restored)
  }

  changed = Thing.all.filter(thing => restored.signs.get(thing) != @alphabet.signs.get(thing))
  if not changed.is_empty() { @saved.set(spell(restored)) }
  changed
}
