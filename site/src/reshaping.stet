// The gestures that change a sign one point at a time.
import ./hold { Hold, Part, part_near, without_point }
import ./input { Input, Pointer }
import ./point { Point, nearest_point }
import ./sign_store
import ./stroke { Stroke }
import ./things { Thing }

// The chosen point or side. It stays chosen once it's been let go.
pub var chosen: Hold? = none

// `taken_at` is where the held point was at the press. Once a press is a drag, it stays one.
data Grasp { pressed: Pointer, taken_at: Point, is_drag: Bool = false }

type Grip = free | keys | pointer(Grasp)
var grip = Grip.free

pub live held = if @grip == :free { none } else { @chosen }

// The sign as it would be if the held point were let go. It may not be allowed.
pub live shape = @held?.shape()

// The last shape that wasn't allowed, which the sheet explains.
pub var refused: Stroke? = none

// `thing` is the one whose sign is being reshaped. Every input is of use.
pub fn handle(input: Input, thing: Thing) -> Bool {
  match input {
    :press(pointer) => press(thing, pointer)
    :move(pointer) => move(pointer)
    :release(pointer) => release(thing, pointer)
    :cancel(pointer) => cancel(pointer)
    :arrow(across, down) => nudge(thing, across, down)
    :space(is_shifted, _) => choose_next(thing, is_shifted)
    :enter => let_go(thing)
    :escape => put_back()
    :delete => remove(thing)
  }

  true
}

// Once the sign has changed, nothing of the old one stays chosen.
pub fn follow(sign: Stroke?) {
  @refused = none
  if @chosen?.sign != sign { choose_nothing() }
}

fn choose(take hold: Hold?) { (@chosen, @grip, @refused) = (hold, :free, none) }
pub fn choose_nothing() { choose(none) }

fn press(thing: Thing, pointer: Pointer) {
  if @grip is :pointer(_) { return }
  sign = sign_store.alphabet.signs.get(thing) else return
  hold = hold_near(sign, pointer) else return choose_nothing()
  choose(hold)
  @grip = :pointer(Grasp { pressed: pointer, taken_at: hold.place })
}

// A pointer can take over the point that the keys are holding. Any other press puts that back.
fn hold_near(sign: Stroke, pointer: Pointer) -> Hold? {
  (place, reach) = (pointer.place(), pointer.reach())
  if @held is some(hold)
      and part_near(hold.points(), place, reach) is some(:point(i))
      and hold.position() == i {
    return hold
  }

  Hold(sign, try part_near(sign.points, place, reach), pressed: place)
}

fn move(pointer: Pointer) {
  if is_held_by(pointer) and edit @grip is :pointer(grasp) and edit @chosen is some(hold) {
    if not grasp.is_drag and pointer.is_slip_from(grasp.pressed) { return }
    grasp.is_drag = true
    hold.move_to(pointer.carry(grasp.taken_at, grasp.pressed))
  }
}

fn release(thing: Thing, pointer: Pointer) {
  move(pointer)
  if is_held_by(pointer) { let_go(thing) }
}

fn cancel(pointer: Pointer) {
  if is_held_by(pointer) { put_back() }
}

fn is_held_by(pointer: Pointer) -> Bool {
  @grip is :pointer(grasp) and pointer.is_same_as(grasp.pressed)
}

// With nothing chosen yet, this starts from one end or the other.
fn choose_next(thing: Thing, is_backward: Bool) {
  if @grip != :free { return }
  sign = sign_store.alphabet.signs.get(thing) else return
  end = Part.point(if is_backward { sign.points.size - 1 } else { 0 })
  choose(Hold(sign, @chosen?.part.next(sign.points, is_backward) else end))
}

fn nudge(thing: Thing, across: Int, down: Int) {
  if @grip is :pointer(_) { return }
  var hold = @chosen else return choose_next(thing, false)
  hold.move_to(nearest_point(F64(hold.place.x + across), F64(hold.place.y + down)))
  choose(hold)
  @grip = :keys
}

pub fn put_back() { choose(@chosen.map(hold => Hold(hold.sign, hold.part))) }

fn let_go(thing: Thing) {
  hold = @held else return
  put_back()
  if hold.place != hold.start and save(thing, hold.shape(), hold.sign) {
    choose(Hold(hold.shape(), hold.part_in_shape()))
  }
}

pub live can_remove = @chosen?.position() is not none

// A corner that's still being pulled out was never in the sign, so it only has to be put back.
pub fn remove(thing: Thing) {
  hold = @chosen else return
  put_back()
  :point(i) = hold.part else return
  rest = without_point(hold.sign, i)

  // A side is chosen next, so that the keys carry on from here but a repeat removes nothing more.
  if save(thing, rest, hold.sign) {
    choose(Hold(rest, :side((i - 1).clamp(0, rest.points.size - 2))))
  }
}

// Returns false if the shape isn't allowed, or another tab has changed the sign that it came from.
fn save(thing: Thing, shape: Stroke, made_from: Stroke) -> Bool {
  if not sign_store.still_has(thing, made_from) { return false }

  // A corner that's pulled along its own side changes nothing, so a link's sign stays the link's.
  if shape == made_from { return true }
  is_saved = sign_store.set_sign(thing, shape)
  if not is_saved { @refused = shape }
  is_saved
}
