// The sign that the player is working on, and whether the sheet draws it or reshapes it.
//
// drawing.stet and reshaping.stet each see their own gestures through, and know nothing of this
// file or of each other. When anything else cuts a gesture short, it's ended from here.
import widgets/toasts
import ./drawing
import ./input { Input }
import ./reshaping
import ./sign_store
import ./stroke { length }
import ./things { Thing, names_of }

pub var thing = Thing.ox
pub live sign = sign_store.alphabet.signs.get(@thing)
pub var is_reshaping = false

// The line that's on show: the one being drawn or reshaped, a refused attempt, or else the finished
// sign.
pub live line = drawing.draft?.points
  else reshaping.shape?.points
  else drawing.refused?.points
  else @sign?.points
  else []

pub live ink_left = @thing.ink - length(@line)

// Returns false if the input is of no use, and is left to the browser.
pub fn handle(input: Input) -> ignorable Bool {
  if @is_reshaping { reshaping.handle(input, @thing) } else { drawing.handle(input, @thing) }
}

// It's easy to forget to lift the pen, so a ruled line that has reached its dots is saved. Any
// other gesture is given up.
pub fn end_gesture() {
  if drawing.is_ruling { drawing.lift_pen() }
  abandon_gesture()
}

// Gives up whatever is under way, be it a line or a held point.
pub fn abandon_gesture() {
  drawing.abandon()
  reshaping.put_back()
}

// Anything may change the sign, from an Undo to another tab.
task follow_the_sign {
  restart on @thing, @sign

  if @sign is none { @is_reshaping = false }
  reshaping.follow(@sign)
}

pub fn choose(chosen: Thing) {
  end_gesture()
  @thing = chosen
}

// Chooses a sign from elsewhere on the page, brings the sheet into view and gives it the keys.
pub fn turn_to(chosen: Thing) {
  choose(chosen)
  Window.scroll_into_view("sheet")
  Window.focus("sheet")
}

pub fn toggle_reshaping() {
  end_gesture()
  reshaping.choose_nothing()
  @is_reshaping = not @is_reshaping
  if @is_reshaping { turn_to(@thing) }
}

// The button may be disabled by its own press, which would strand the focus.
pub fn remove_point() {
  reshaping.remove(@thing)
  Window.focus("sheet")
}

pub fn use_picture() {
  abandon_gesture()
  sign_store.set_sign(@thing, @thing.picture())
}

pub fn erase() {
  abandon_gesture()
  sign_store.erase(@thing)
}

// The button goes with its own press, which would strand the focus.
pub fn bring_back() {
  abandon_gesture()
  sign_store.bring_back()
  Window.focus("sheet")
}

// Undo takes back an unfinished stroke or a held point first, and Redo waits for it. After that,
// each turns to the sign that it has changed, if that's one of those on the rack, and names any
// that aren't.
pub fn retrace(direction: sign_store.Direction, rack: [Thing]) {
  if drawing.draft is not none or reshaping.held is not none {
    if direction == :back { abandon_gesture() }
    return
  }

  abandon_gesture()
  changed = sign_store.retrace(direction)
  if changed is [only] and rack.has(only) { @thing = only }
  hidden = changed.filter(it => not rack.has(it))
  if not hidden.is_empty() {
    toasts.show("That changed your {names_of(hidden)}, which this chapter doesn't use.")
  }
}
