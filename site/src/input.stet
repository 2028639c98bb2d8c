// What the player does on the sheet, and how exact a pointer has to be about it.
import ./point { Point, distance, nearest_point, sheet_size, square_size }

pub type Input =
  | press(Pointer)
  | move(Pointer)
  | release(Pointer)
  // The browser has taken the pointer away, as it does to scroll.
  | cancel(Pointer)
  | arrow(across: Int, down: Int)
  | space(is_shifted: Bool, is_repeat: Bool)
  | enter
  | delete
  | escape

// This is none for a key that the sheet leaves to the browser, or to the page's shortcuts.
pub fn Input.of_key(event: KeyEvent) -> Input? {
  if event.ctrl or event.meta or event.alt { return none }
  step = if event.shift { square_size / 10 } else { square_size / 2 }
  match event.key {
    "ArrowLeft" => :arrow(-step, 0)
    "ArrowRight" => :arrow(step, 0)
    "ArrowUp" => :arrow(0, -step)
    "ArrowDown" => :arrow(0, step)
    " " => :space(event.shift, event.repeat)
    "Enter" => :enter
    "Delete" | "Backspace" => :delete
    "Escape" => :escape
    else => none
  }
}

// In drawing, a press that moves by fewer of the sheet's units than this is a tap.
pub const tap_slack = 30

// A freehand stroke takes a new point only once the pointer has gone this many units.
pub const least_step = 14

// In reshaping, a press has to be within this many units of a handle or a side.
const mouse_reach = 40
const finger_reach = 65

// It may then slip by less than this many pixels, and still not be a drag.
const mouse_leeway = 4.0
const finger_leeway = 10.0

// Don't call these x and y. Floats under the same names as a Point's whole numbers made every drag
// slower in Chromium, probably because the two then share an object layout.
data Spot { across: F64, down: F64 }

// A finger or a mouse, at one moment. A stylus counts as a mouse. `on_sheet` is in the sheet's
// units, and may be off its edge. `in_window` is in pixels.
pub type Pointer { id: Int, is_finger: Bool, on_sheet: Spot, in_window: Spot }

// The event has to be the sheet's own.
pub fn Pointer.of(event: PointerEvent) -> Pointer {
  scale = F64(sheet_size) / max(event.width, 1.0)
  Pointer {
    id: event.id,
    is_finger: event.touch,
    on_sheet: Spot { across: event.x * scale, down: event.y * scale },
    in_window: Spot { across: event.client_x, down: event.client_y },
  }
}

// Whether both are the same finger or mouse, wherever it has gone.
pub fn Pointer.is_same_as(self, other: Pointer) -> Bool { @id == other.id }

pub fn Pointer.place(self) -> Point { nearest_point(@on_sheet.across, @on_sheet.down) }

pub fn Pointer.reach(self) -> u8 {
  if @is_finger { finger_reach } else { mouse_reach }
}

pub fn Pointer.is_tap_from(self, pressed: Pointer) -> Bool {
  distance(pressed.place(), @place()) < tap_slack
}

pub fn Pointer.is_slip_from(self, pressed: Pointer) -> Bool {
  leeway = if pressed.is_finger { finger_leeway } else { mouse_leeway }
  (from, to) = (pressed.in_window, @in_window)
  (to.across - from.across).hypot(to.down - from.down) < leeway
}

// Where a point that was taken up at a press has got to. It keeps its distance from the pointer, so
// that it doesn't jump to it.
pub fn Pointer.carry(self, point: Point, pressed: Pointer) -> Point {
  (across, down) = (F64(point.x) - pressed.on_sheet.across, F64(point.y) - pressed.on_sheet.down)
  nearest_point(@on_sheet.across + across, @on_sheet.down + down)
}
