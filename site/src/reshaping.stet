// The gestures that change the chosen sign one point at a time.
import ./desk
import ./hold { Hold, part_near }
import ./point { nearest_point }
import ./portfolio
import ./stroke { Stroke }

pub var is_on = false

// The chosen point or side. It stays chosen once it's been let go.
pub var chosen: Hold? = none

// A pointer keeps its distance from the point that it took, so that a press alone moves nothing.
type Grip = free | pointer(id: Int, across: F64, down: F64)
var grip = Grip.free

pub live held = if @grip == :free { none } else { @chosen }

// The chosen sign as it would be if the held point were let go. It may not be allowed.
pub live shape = @held?.shape()

// The last shape that wasn't allowed, which the sheet explains.
pub var refused: Stroke? = none

// Whatever changes the sign, from an Undo to another tab, leaves nothing of the old one chosen.
task follow_the_sign {
  restart on desk.thing, desk.sign

  @refused = none
  if desk.sign is none { @is_on = false }
  if @chosen?.sign != desk.sign { choose(none) }
}

pub fn toggle() {
  desk.put_pen_away()
  choose(none)
  @is_on = not @is_on
}

fn choose(take hold: Hold?) { (@chosen, @grip, @refused) = (hold, :free, none) }

// x and y are in the sheet's units, and may be off its edge.
pub fn press(id: Int, x: F64, y: F64, reach: u8) {
  if @grip is :pointer(_, _, _) { return }
  sign = desk.sign else return
  place = nearest_point(x, y)
  part = part_near(sign.points, place, reach) else return choose(none)
  hold = Hold(sign, part, pressed: place)
  choose(hold)
  @grip = :pointer(id, F64(hold.start.x) - x, F64(hold.start.y) - y)
}

pub fn move(id: Int, x: F64, y: F64) {
  if @grip is :pointer(holder, across, down) and holder == id and edit @chosen is some(hold) {
    hold.move_to(nearest_point(x + across, y + down))
  }
}

pub fn release(id: Int, x: F64, y: F64) {
  move(id, x, y)
  if is_held_by(id) { let_go() }
}

pub fn cancel(id: Int) {
  if is_held_by(id) { put_back() }
}

fn is_held_by(id: Int) -> Bool { @grip is :pointer(holder, _, _) and holder == id }

pub fn put_back() { choose(@chosen.map(hold => Hold(hold.sign, hold.part))) }

pub fn let_go() {
  hold = @held else return
  put_back()
  if hold.place != hold.start and keep(hold.shape()) {
    choose(Hold(hold.shape(), hold.part_in_shape()))
  }
}

// Returns false if the sign stays as it was.
fn keep(shape: Stroke) -> Bool {
  is_kept = portfolio.set_sign(desk.thing, shape)
  if not is_kept { @refused = shape }
  is_kept
}
