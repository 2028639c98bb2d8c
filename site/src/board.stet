// The sheet that the player draws on.
import icons { Icon }
import ./desk
import ./glyph { Ink, svg_points }
import ./input { Pointer }
import ./journey
import ./pen { farthest_toward }
import ./point { Point, sheet_size, square_size }
import ./portfolio
import ./reshaping
import ./sharing { ShareButton }
import ./stroke { Stroke, length, passes }
import ./things { dot_radius }

// The line that's on show: the one being drawn or reshaped, a refused attempt, or else the finished
// sign.
live line = desk.draft?.points
  else reshaping.shape?.points
  else desk.refused?.points
  else desk.sign?.points
  else []

live ink_left = desk.thing.ink - length(@line)

pub view Board() {
  <div class="board">
    <Sheet/>
    <InkWell/>
    <p
      class="advice"
      class.refused={desk.refused is not none or reshaping.refused is not none}
      role="status"
    >
      if reshaping.is_on { {reshaping_advice()} } else { {advice()} }
    </p>
    <Tools/>
  </div>
}

fn press(pointer: Pointer) {
  if reshaping.is_on { reshaping.press(pointer) } else { desk.press(pointer) }
}

fn move(pointer: Pointer) {
  if reshaping.is_on { reshaping.move(pointer) } else { desk.move(pointer) }
}

fn release(pointer: Pointer) {
  if reshaping.is_on { reshaping.release(pointer) } else { desk.release(pointer) }
}

fn cancel(pointer: Pointer) {
  if reshaping.is_on { reshaping.cancel(pointer) } else { desk.cancel(pointer) }
}

fn steer(event: KeyEvent) {
  if event.ctrl or event.meta or event.alt { return }
  step = if event.shift { square_size / 10 } else { square_size / 2 }
  match event.key {
    "ArrowLeft" => nudge(-step, 0)
    "ArrowRight" => nudge(step, 0)
    "ArrowUp" => nudge(0, -step)
    "ArrowDown" => nudge(0, step)
    " " if reshaping.is_on => reshaping.choose_next(event.shift)
    "Enter" if reshaping.is_on => reshaping.let_go()
    "Delete" | "Backspace" if reshaping.is_on => reshaping.remove()
    " " => if not event.repeat { desk.tap_at_aim() }
    "Enter" => desk.lift_pen()
    "Escape" => desk.abandon()
    else => return
  }

  event.prevent_default()
}

fn nudge(across: Int, down: Int) {
  if reshaping.is_on { reshaping.nudge(across, down) } else { desk.nudge(across, down) }
}

view Sheet() {
  <svg
    id="sheet"
    class="sheet papyrus"
    class.refused={desk.refused is not none}
    class.reshaping={reshaping.is_on}
    viewBox="0 0 {sheet_size} {sheet_size}"
    role="application"
    aria-label={
      if reshaping.is_on {
        "Reshaping sheet. Space chooses the next point or side, arrow keys move it, Enter lets go, and Delete removes a point."
      } else {
        "Drawing sheet. Arrow keys aim, Space makes a corner, and Enter lifts the pen."
      }
    }
    tabindex="0"
    on.keydown={steer(event)}
    on.pointerleave={desk.stop_aiming()}
    on.pointerdown={if event.button == 0 { press(Pointer.of(event)) }}
    on.pointermove={move(Pointer.of(event))}
    on.pointerup={release(Pointer.of(event))}
    on.pointercancel={cancel(Pointer.of(event))}
  >
    for at in square_size..sheet_size by square_size {
      <path class="ruling" d="M {at} 0 V {sheet_size} M 0 {at} H {sheet_size}"/>
    }
    // The dotted guide is the sign that would be replaced, or the old picture if there's none yet.
    <polyline class="guide" points={svg_points((desk.sign else desk.thing.picture()).points)}/>
    if @line.is_empty() {
      <text class="prompt" x="500" y="66">"Draw one stroke through the three dots"</text>
    }
    <Dots/>
    <g class="stroke"><Ink points={@line} nib={15}/></g>
    if reshaping.is_on {
      <Handles/>
    } else if desk.draft is none and desk.refused is none and desk.sign is some(sign) {
      for i, corner in sign.corners() key i {
        <circle class="corner" cx={corner.x} cy={corner.y} r="5"/>
      }
    }
    if desk.is_ruling and desk.draft?.tip() is some(tip) {
      <circle class="tip" cx={tip.x} cy={tip.y} r="26"/>
    }
    if not reshaping.is_on and desk.aim is some(aim) { <Aim place={aim}/> }
  </svg>
}

view Handles() {
  live points = reshaping.chosen?.points() else @line

  for i, point in @points key i {
    <circle class="handle" cx={point.x} cy={point.y} r="17"/>
  }

  hold = reshaping.chosen else return

  if hold.position() is none and hold.part is :side(i) {
    <polyline class="chosen-side" points={svg_points(hold.sign.points[i..=i + 1])}/>
  }
  <circle class="chosen" cx={hold.place.x} cy={hold.place.y} r="24"/>
}

view Aim(place: Point) {
  if desk.is_ruling and desk.draft is some(draft) {
    end = farthest_toward(draft.tip(), place, draft.ink_left())
    <polyline class="next-line" points={svg_points([draft.tip(), end])}/>
  }
  <path class="aim" d="M {place.x} {place.y} m -24 0 h 48 m -24 -24 v 48"/>
}

view Tools() {
  <div class="tools" class.crowded={reshaping.is_on}>
    if desk.is_ruling {
      <button class="small primary" on.click={desk.lift_pen()}>"Lift the pen"</button>
      <button class="small ghost" on.click={desk.abandon()}>"Cancel"</button>
    } else {
      <button
        class="small"
        class.primary={reshaping.is_on}
        disabled={desk.sign is none}
        on.click={reshaping.toggle()}
      >
        if reshaping.is_on { "Done" } else { "Reshape" }
      </button>
      if reshaping.is_on {
        <button class="small" disabled={not reshaping.can_remove} on.click={remove_point()}>
          "Remove point"
        </button>
      }
      <button class="small" on.click={desk.use_picture()}>"Use the old picture"</button>
      <button class="small ghost" disabled={desk.sign is none} on.click={desk.erase()}>
        <Icon name={icons.eraser}/>"Erase"
      </button>
      <button
        class="small ghost"
        disabled={not portfolio.history.can_undo() and reshaping.held is none}
        on.click={desk.retrace(:back, journey.rack)}
      >
        <Icon name={icons.undo_2}/>"Undo"
      </button>
      <button
        class="small ghost"
        disabled={not portfolio.history.can_redo() or reshaping.held is not none}
        on.click={desk.retrace(:forward, journey.rack)}
      >
        <Icon name={icons.redo_2}/>"Redo"
      </button>
      <ShareButton/>
    }
    if portfolio.can_bring_back {
      <button class="small bring-back" on.click={desk.bring_back()}>"Bring back my signs"</button>
    }
  </div>
}

// The button may be disabled by its own press, which would strand the focus.
fn remove_point() {
  reshaping.remove()
  Window.focus("sheet")
}

view Dots() {
  for i, dot in desk.thing.dots() key i {
    <circle
      class="dot"
      class.reached={passes(@line, dot, dot_radius)}
      cx={dot.x}
      cy={dot.y}
      r={dot_radius}
    />
  }
}

view InkWell() {
  <div class="ink-well" class.overdrawn={@ink_left < 0}>
    "Ink"
    <div class="gauge" aria-hidden="true">
      <div style.width="{F64(max(@ink_left, 0)) * 100.0 / F64(desk.thing.ink)}%"></div>
    </div>
    <span class="number">
      if @ink_left < 0 {
        // This rounds up, or the last few drops would be 0.0.
        "{in_squares(-@ink_left + square_size / 10 - 1)} squares too long"
      } else {
        "{in_squares(@ink_left)} of {desk.thing.ink / square_size} squares left"
      }
    </span>
  </div>
}

// This rounds down, so it never promises ink that isn't there.
fn in_squares(ink: Int) -> Text { "{ink / square_size}.{ink % square_size * 10 / square_size}" }

fn advice() -> Text {
  if desk.refused is some(attempt) {
    missed = attempt.thing.missed_dots(attempt.points).size.with_noun("dot")
    cause = if is_dry() { "The ink ran out with {missed} to go." } else { "That missed {missed}." }
    return if desk.sign is none {
      "{cause} Try again."
    } else {
      "{cause} Your earlier sign is kept."
    }
  }

  if desk.draft is not none {
    if is_dry() { return "The pen is dry." }
    if desk.is_ruling {
      return "Tap for each corner, and tap the last one again to lift the pen."
    }

    return "Go through all three dots, in any order."
  }

  sign = desk.sign
    else return "Draw a sign for “{desk.thing.name}” by dragging, or by tapping from corner to corner. Trace the old picture, or invent your own."
  "Your {desk.thing.name} has {sign.corners().size.with_noun("corner")}. Draw again to replace it."
}

fn reshaping_advice() -> Text {
  if reshaping.refused is some(shape) { return "That {faults_of(shape)}, so it went back." }
  if reshaping.held is some(hold) {
    if desk.thing.allows(hold.shape()) {
      return "Held at {hold.place.x}, {hold.place.y}. Let go or press Enter to keep it. Escape puts it back."
    }

    return "This has {faults_of(hold.shape())}, so it would go back."
  }

  corners = desk.sign?.corners().size else return ""
  count = "Your {desk.thing.name} has {corners.with_noun("corner")}."
  hold =
    reshaping.chosen else return "{count} Drag a handle or a side, or press Space to choose one."
  place = "{hold.place.x}, {hold.place.y}"
  match hold.part {
    :point(_) => "{count} Arrows move the point at {place}, and Space chooses the next."
    :side(_) => "{count} Arrows pull the side at {place}, and Space chooses the next."
  }
}

fn faults_of(shape: Stroke) -> Text {
  var faults = List<Text>()
  missed = desk.thing.missed_dots(shape.points).size
  if missed > 0 { faults.push("missed {missed.with_noun("dot")}") }
  if length(shape.points) > desk.thing.ink { faults.push("used too much ink") }
  faults.join(" and ")
}

// A slanting line can't use up the very last drop, since its end is rounded.
fn is_dry() -> Bool { @ink_left <= 1 }
