// The sign that the player is working on, and the gestures that draw it.
import widgets/toasts
import ./input { Pointer, least_step, tap_slack }
import ./pen { Draft }
import ./point { Point, distance, nearest_point }
import ./portfolio
import ./reshaping
import ./things { Thing, names_of }

pub var thing = Thing.ox
pub live sign = portfolio.alphabet.signs.get(@thing)

// The stroke under the pen. The earlier sign is kept until this one is finished and allowed.
pub var draft: Draft? = none

// The last attempt, if it missed a dot. It stays on the sheet, to show what went wrong.
pub var refused: Draft? = none

// This holds the press of the finger or mouse that's on the sheet. Any other is ignored.
type Grip = free | pressing(Pointer) | sweeping(Pointer)
var grip = Grip.free

// Where the pointer or the arrow keys would put the next corner.
pub var aim: Point? = none

// A stroke that's made of taps stays open between them, until the pen is lifted.
pub live is_ruling = @draft is not none and @grip is not :sweeping(_)

pub fn choose(chosen: Thing) {
  put_pen_away()
  @thing = chosen
}

// Chooses a sign from elsewhere on the page, brings the sheet into view and gives it the keys.
pub fn turn_to(chosen: Thing) {
  choose(chosen)
  Window.scroll_into_view("sheet")
  Window.focus("sheet")
}

// It's easy to forget to lift the pen, so a ruled line that has reached its dots is kept.
pub fn put_pen_away() {
  if @is_ruling { lift_pen() }
  abandon()
}

// Gives up whatever is under way, be it a line or a held point.
pub fn abandon() {
  (@draft, @refused, @grip) = (none, none, :free)
  reshaping.put_back()
}

pub fn press(pointer: Pointer) {
  if @grip is :free { @grip = :pressing(pointer) }
}

pub fn move(pointer: Pointer) {
  place = pointer.place()
  @aim = place
  if not is_held_by(pointer) { return }

  // Once a ruled line is under way, a slip of the hand is still a tap, and doesn't start afresh.
  if @grip is :pressing(pressed)
      and not pointer.is_tap_from(pressed)
      and (@draft?.points.size else 0) <= 1 {
    (@draft, @refused, @grip) = (Draft(@thing, pressed.place()), none, :sweeping(pressed))
  }

  if @grip is :sweeping(_) and edit @draft is some(draft) {
    if distance(draft.tip(), place) >= least_step { draft.line_to(place) }
  }
}

pub fn release(pointer: Pointer) {
  if not is_held_by(pointer) { return }
  if @grip is :sweeping(_) {
    if edit @draft is some(draft) { draft.line_to(pointer.place()) }
    lift_pen()
  } else {
    @grip = :free
    tap(pointer.place(), tap_slack)
  }
}

pub fn cancel(pointer: Pointer) {
  if not is_held_by(pointer) { return }
  if @grip is :sweeping(_) { abandon() } else { @grip = :free }
}

fn is_held_by(pointer: Pointer) -> Bool {
  @grip is :pressing(pressed) | :sweeping(pressed) and pointer.is_same_as(pressed)
}

// The first tap puts the pen down, each one after rules a line, and one on the tip lifts the pen.
fn tap(place: Point, slack: Int) {
  @refused = none
  if @draft is none {
    @draft = Draft(@thing, place)
  } else if @draft is some(open) and distance(open.tip(), place) < slack {
    lift_pen()
  } else if edit @draft is some(draft) {
    draft.line_to(place)
  }
}

// Keys don't slip, so only the very tip counts as the tip.
pub fn tap_at_aim() {
  if @grip is :free { tap(nudge(0, 0), 1) }
}

// Moves the aim, which starts at the tip of the pen or on the first dot.
pub fn nudge(across: Int, down: Int) -> ignorable Point {
  from = @aim else @draft?.tip() else @thing.dots()[0]
  moved = nearest_point(F64(from.x + across), F64(from.y + down))
  @aim = moved
  moved
}

pub fn stop_aiming() { @aim = none }

pub fn lift_pen() {
  finished = @draft else return
  abandon()
  if finished.points.size == 1 { return }
  if not portfolio.set_sign(finished.thing, finished.steadied()) { @refused = finished }
}

pub fn use_picture() {
  abandon()
  portfolio.set_sign(@thing, @thing.picture())
}

pub fn erase() {
  abandon()
  portfolio.erase(@thing)
}

// The button goes with its own press, which would strand the focus.
pub fn bring_back() {
  abandon()
  portfolio.bring_back()
  Window.focus("sheet")
}

// Undo takes back an unfinished stroke or a held point first, and Redo waits for it. After that,
// each turns to the sign that it has changed, if that's one of those on the rack, and names any
// that aren't.
pub fn retrace(direction: portfolio.Direction, rack: [Thing]) {
  if @draft is not none or reshaping.held is not none {
    if direction == :back { abandon() }
    return
  }

  abandon()
  changed = portfolio.retrace(direction)
  if changed is [only] and rack.has(only) { @thing = only }
  hidden = changed.filter(it => not rack.has(it))
  if not hidden.is_empty() {
    toasts.show("That changed your {names_of(hidden)}, which this chapter doesn't use.")
  }
}
