// The player's alphabet and kept signs, which the browser stores, and their earlier versions.
import storage
import extra/undo
import ./alphabet { Alphabet }
import ./folio { Folio }
import ./spelling { read_folio, spell_folio }
import ./stroke { Stroke }
import ./things { Thing }

// Kept signs share the alphabet's slot, so that a link's signs can't be saved without them.
// Undo is forgotten when another tab changes either, or it would erase that tab's work.
live saved = storage.slot("alphabet", "", on.outside_change: forget_history())
live current = read_folio(@saved.value)
pub live alphabet = @current.alphabet
pub live can_bring_back = not @current.kept.signs.is_empty()
pub var history = undo.History<Folio>.new()

fn forget_history() { @history.clear() }

// Every change starts from this, since a tab that was asleep hasn't heard what the others saved.
fn newest() -> Folio {
  @saved.read_again()
  @current
}

// Whether a sign is still as this tab last saw it.
pub fn still_has(thing: Thing, stroke: Stroke) -> Bool {
  newest().alphabet.signs.get(thing) == stroke
}

// Returns false if the stroke isn't allowed for that thing.
pub fn set_sign(thing: Thing, stroke: Stroke) -> ignorable Bool {
  change(folio => folio.set(thing, stroke))
}

pub fn erase(thing: Thing) { change(folio => folio.erase(thing)) }
pub fn adopt(offered: Alphabet) { change(folio => folio.adopt(offered)) }
pub fn bring_back() { change(folio => folio.bring_back()) }

// Saves the change as one step of Undo, unless it changes nothing, and returns its answer.
fn change<R: Owned>(make_change: fn(edit Folio) -> R) -> R {
  var changed = newest()
  answer = make_change(edit changed)
  if changed != @current {
    @history.record(@current)
    @saved.set(spell_folio(changed))
  }

  answer
}

pub type Direction = back | forward

// Undoes or redoes a step, and returns the things whose signs that changed.
pub fn retrace(direction: Direction) -> List<Thing> {
  var restored = newest()
  match direction {
    :back => @history.undo(edit restored)
    :forward => @history.redo(edit restored)
  }

  changed =
    Thing.all.filter(thing => restored.alphabet.signs.get(thing) != @alphabet.signs.get(thing))
  if restored != @current { @saved.set(spell_folio(restored)) }
  changed
}
