// What the player does on the sheet, and how exact a pointer has to be about it.
import ./point { Point, distance, nearest_point, sheet_size }

// In drawing, a press that moves less than this is a tap. Like the next three, it's in sheet units.
pub const tap_slack = 30

// A freehand stroke takes a new point only once the pointer has gone this far.
pub const least_step = 14

// In reshaping, a press has to be this near to a handle or a side.
const mouse_reach = 40
const finger_reach = 65

// It may then slip by less than this many pixels, and still not be a drag.
const mouse_leeway = 4.0
const finger_leeway = 10.0

data Spot { x: F64, y: F64 }

// A finger or a mouse, at one moment. A stylus counts as a mouse. `on_sheet` is in the sheet's
// units, and may be off its edge. `in_window` is in pixels.
pub type Pointer { id: Int, is_finger: Bool, on_sheet: Spot, in_window: Spot }

// The event has to be the sheet's own.
pub fn Pointer.of(event: PointerEvent) -> Pointer {
  scale = F64(sheet_size) / max(event.width, 1.0)
  Pointer {
    id: event.id,
    is_finger: event.touch,
    on_sheet: Spot { x: event.x * scale, y: event.y * scale },
    in_window: Spot { x: event.client_x, y: event.client_y },
  }
}

// Whether both are the same finger or mouse, wherever it has gone.
pub fn Pointer.is_same_as(self, other: Pointer) -> Bool { @id == other.id }

pub fn Pointer.place(self) -> Point { nearest_point(@on_sheet.x, @on_sheet.y) }

pub fn Pointer.reach(self) -> u8 {
  if @is_finger { finger_reach } else { mouse_reach }
}

pub fn Pointer.is_tap_from(self, pressed: Pointer) -> Bool {
  distance(pressed.place(), @place()) < tap_slack
}

pub fn Pointer.is_slip_from(self, pressed: Pointer) -> Bool {
  leeway = if pressed.is_finger { finger_leeway } else { mouse_leeway }
  (@in_window.x - pressed.in_window.x).hypot(@in_window.y - pressed.in_window.y) < leeway
}

// Where a point that was taken up at a press has got to. It keeps its distance from the pointer, so
// that it doesn't jump to it.
pub fn Pointer.carry(self, point: Point, pressed: Pointer) -> Point {
  (across, down) = (F64(point.x) - pressed.on_sheet.x, F64(point.y) - pressed.on_sheet.y)
  nearest_point(@on_sheet.x + across, @on_sheet.y + down)
}
