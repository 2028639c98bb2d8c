// The player's alphabet, and the sign that they're working on.
import ./alphabet { Alphabet }
import ./pen { Draft }
import ./point { Point, distance }
import ./things { Thing }

// A freehand stroke takes a new point only once the pointer has gone this far.
const least_step = 14

pub var alphabet = Alphabet()
pub var thing = Thing.ox
pub live sign = @alphabet.signs.get(@thing)

// The stroke under the pen. The earlier sign is kept until this one is finished and allowed.
pub var draft: Draft? = none

// The last attempt, if it missed a dot. It stays on the sheet, to show what went wrong.
pub var refused: Draft? = none

// The finger or mouse that's drawing. Any other is ignored.
var pointer: Int? = none

pub fn choose(chosen: Thing) {
  abandon()
  @thing = chosen
}

pub fn abandon() { (@draft, @refused, @pointer) = (none, none, none) }

pub fn press(id: Int, place: Point) {
  if @pointer is not none { return }
  (@draft, @refused, @pointer) = (Draft(@thing, place), none, id)
}

pub fn move(id: Int, place: Point) {
  if @pointer == id and edit @draft is some(draft) and distance(draft.tip(), place) >= least_step {
    draft.line_to(place)
  }
}

pub fn release(id: Int, place: Point) {
  if @pointer != id { return }
  if edit @draft is some(draft) { draft.line_to(place) }
  lift_pen()
}

pub fn cancel(id: Int) {
  if @pointer == id { abandon() }
}

fn lift_pen() {
  finished = @draft else return
  abandon()
  if not @alphabet.set(finished.thing, finished.steadied()) { @refused = finished }
}
