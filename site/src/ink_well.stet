// The gauge that shows how much ink is left.
import ./desk
import ./point { square_size }

pub view InkWell() {
  <div class="ink-well" class.overdrawn={desk.ink_left < 0}>
    "Ink"
    <div class="gauge" aria-hidden="true">
      <div style.width="{F64(max(desk.ink_left, 0)) * 100.0 / F64(desk.thing.ink)}%"></div>
    </div>
    <span class="number">
      if desk.ink_left < 0 {
        // This rounds up, or the last few drops would be 0.0.
        "{in_squares(-desk.ink_left + square_size / 10 - 1)} squares too long"
      } else {
        "{in_squares(desk.ink_left)} of {desk.thing.ink / square_size} squares left"
      }
    </span>
  </div>
}

// This rounds down, so it never promises ink that isn't there.
fn in_squares(ink: Int) -> Text { "{ink / square_size}.{ink % square_size * 10 / square_size}" }
