// The gestures that draw a new line.
import ./input { Input, Pointer, least_step, tap_slack }
import ./pen { Draft }
import ./point { Point, distance, nearest_point }
import ./sign_store
import ./things { Thing }

// The stroke under the pen. The earlier sign stays until this one is finished and allowed.
pub var draft: Draft? = none

// The last attempt, if it missed a dot. It stays on the sheet, to show what went wrong.
pub var refused: Draft? = none

// This holds the press of the finger or mouse that's on the sheet. Any other is ignored.
type Grip = free | pressing(Pointer) | sweeping(Pointer)
var grip = Grip.free

// Where the pointer or the arrow keys would put the next corner.
pub var aim: Point? = none

// A stroke that's made of taps stays open between them, until the pen is lifted.
pub live is_ruling = @draft is not none and @grip is not :sweeping(_)

// `thing` is what the line is a sign for. Returns false if drawing has no use for the input.
pub fn handle(input: Input, thing: Thing) -> Bool {
  match input {
    :press(pointer) => press(pointer)
    :move(pointer) => move(thing, pointer)
    :release(pointer) => release(thing, pointer)
    :cancel(pointer) => cancel(pointer)
    :arrow(across, down) => nudge(thing, across, down)
    :space(_, is_repeat) => if not is_repeat { tap_at_aim(thing) }
    :enter => lift_pen()
    :escape => abandon()
    :delete => return false
  }

  true
}

fn press(pointer: Pointer) {
  if @grip is :free { @grip = :pressing(pointer) }
}

fn move(thing: Thing, pointer: Pointer) {
  place = pointer.place()
  @aim = place
  if not is_held_by(pointer) { return }

  // Once a ruled line is under way, a slip of the hand is still a tap, and doesn't start afresh.
  if @grip is :pressing(pressed)
      and not pointer.is_tap_from(pressed)
      and (@draft?.points.size else 0) <= 1 {
    (@draft, @refused, @grip) = (Draft(thing, pressed.place()), none, :sweeping(pressed))
  }

  if @grip is :sweeping(_) and edit @draft is some(draft) {
    if distance(draft.tip(), place) >= least_step { draft.line_to(place) }
  }
}

fn release(thing: Thing, pointer: Pointer) {
  if not is_held_by(pointer) { return }
  if @grip is :sweeping(_) {
    if edit @draft is some(draft) { draft.line_to(pointer.place()) }
    lift_pen()
  } else {
    @grip = :free
    tap(thing, pointer.place(), tap_slack)
  }
}

fn cancel(pointer: Pointer) {
  if not is_held_by(pointer) { return }
  if @grip is :sweeping(_) { abandon() } else { @grip = :free }
}

fn is_held_by(pointer: Pointer) -> Bool {
  @grip is :pressing(pressed) | :sweeping(pressed) and pointer.is_same_as(pressed)
}

// The first tap puts the pen down, each one after rules a line, and one on the tip lifts the pen.
fn tap(thing: Thing, place: Point, slack: Int) {
  @refused = none
  if @draft is none {
    @draft = Draft(thing, place)
  } else if @draft is some(open) and distance(open.tip(), place) < slack {
    lift_pen()
  } else if edit @draft is some(draft) {
    draft.line_to(place)
  }
}

// Keys don't slip, so only the very tip counts as the tip.
fn tap_at_aim(thing: Thing) {
  if @grip is :free { tap(thing, nudge(thing, 0, 0), 1) }
}

// Moves the aim, which starts at the tip of the pen or on the first dot.
fn nudge(thing: Thing, across: Int, down: Int) -> ignorable Point {
  from = @aim else @draft?.tip() else thing.dots()[0]
  moved = nearest_point(F64(from.x + across), F64(from.y + down))
  @aim = moved
  moved
}

pub fn stop_aiming() { @aim = none }

pub fn lift_pen() {
  finished = @draft else return
  abandon()
  if finished.points.size == 1 { return }
  if not sign_store.set_sign(finished.thing, finished.steadied()) { @refused = finished }
}

pub fn abandon() { (@draft, @refused, @grip) = (none, none, :free) }
