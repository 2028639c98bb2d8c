// The sheet that the player draws on.
import icons { Icon }
import ./desk
import ./drawing
import ./glyph { Ink, svg_points }
import ./input { Input, Pointer }
import ./journey
import ./pen { farthest_toward }
import ./point { Point, sheet_size, square_size }
import ./portfolio
import ./reshaping
import ./sharing { ShareButton }
import ./stroke { Stroke, length, passes }
import ./things { dot_radius }

pub view Board() {
  <div class="board">
    <Sheet/>
    <InkWell/>
    <p
      class="advice"
      class.refused={drawing.refused is not none or reshaping.refused is not none}
      role="status"
    >
      if desk.is_reshaping { {reshaping_advice()} } else { {advice()} }
    </p>
    <Tools/>
  </div>
}

fn steer(event: KeyEvent) {
  input = Input.of_key(event) else return
  if desk.handle(input) { event.prevent_default() }
}

view Sheet() {
  <svg
    id="sheet"
    class="sheet papyrus"
    class.refused={drawing.refused is not none}
    class.reshaping={desk.is_reshaping}
    viewBox="0 0 {sheet_size} {sheet_size}"
    role="application"
    aria-label={
      if desk.is_reshaping {
        "Reshaping sheet. Space chooses the next point or side, arrow keys move it, Enter lets go, and Delete removes a point."
      } else {
        "Drawing sheet. Arrow keys aim, Space makes a corner, and Enter lifts the pen."
      }
    }
    tabindex="0"
    on.keydown={steer(event)}
    on.pointerleave={drawing.stop_aiming()}
    on.pointerdown={if event.button == 0 { desk.handle(:press(Pointer.of(event))) }}
    on.pointermove={desk.handle(:move(Pointer.of(event)))}
    on.pointerup={desk.handle(:release(Pointer.of(event)))}
    on.pointercancel={desk.handle(:cancel(Pointer.of(event)))}
  >
    for at in square_size..sheet_size by square_size {
      <path class="ruling" d="M {at} 0 V {sheet_size} M 0 {at} H {sheet_size}"/>
    }
    // The dotted guide is the sign that would be replaced, or the old picture if there's none yet.
    <polyline class="guide" points={svg_points((desk.sign else desk.thing.picture()).points)}/>
    if desk.line.is_empty() {
      <text class="prompt" x="500" y="66">"Draw one stroke through the three dots"</text>
    }
    <Dots/>
    <g class="stroke"><Ink points={desk.line} nib={15}/></g>
    if desk.is_reshaping {
      <Handles/>
    } else if drawing.draft is none and drawing.refused is none and desk.sign is some(sign) {
      for i, corner in sign.corners() key i {
        <circle class="corner" cx={corner.x} cy={corner.y} r="5"/>
      }
    }
    if drawing.is_ruling and drawing.draft?.tip() is some(tip) {
      <circle class="tip" cx={tip.x} cy={tip.y} r="26"/>
    }
    if not desk.is_reshaping and drawing.aim is some(aim) { <Aim place={aim}/> }
  </svg>
}

view Handles() {
  live points = reshaping.chosen?.points() else desk.line

  for i, point in @points key i {
    <circle class="handle" cx={point.x} cy={point.y} r="17"/>
  }

  hold = reshaping.chosen else return

  if hold.position() is none and hold.part is :side(i) {
    <polyline class="chosen-side" points={svg_points(hold.sign.points[i..=i + 1])}/>
  }
  <circle class="chosen" cx={hold.place.x} cy={hold.place.y} r="24"/>
}

view Aim(place: Point) {
  if drawing.is_ruling and drawing.draft is some(draft) {
    end = farthest_toward(draft.tip(), place, draft.ink_left())
    <polyline class="next-line" points={svg_points([draft.tip(), end])}/>
  }
  <path class="aim" d="M {place.x} {place.y} m -24 0 h 48 m -24 -24 v 48"/>
}

view Tools() {
  <div class="tools" class.crowded={desk.is_reshaping}>
    if drawing.is_ruling {
      <button class="small primary" on.click={drawing.lift_pen()}>"Lift the pen"</button>
      <button class="small ghost" on.click={drawing.abandon()}>"Cancel"</button>
    } else {
      <button
        class="small"
        class.primary={desk.is_reshaping}
        disabled={desk.sign is none}
        on.click={desk.toggle_reshaping()}
      >
        if desk.is_reshaping { "Done" } else { "Reshape" }
      </button>
      if desk.is_reshaping {
        <button class="small" disabled={not reshaping.can_remove} on.click={desk.remove_point()}>
          "Remove point"
        </button>
      }
      <button class="small" on.click={desk.use_picture()}>"Use the old picture"</button>
      <button class="small ghost" disabled={desk.sign is none} on.click={desk.erase()}>
        <Icon name={icons.eraser}/>"Erase"
      </button>
      <button
        class="small ghost"
        disabled={not portfolio.history.can_undo() and reshaping.held is none}
        on.click={desk.retrace(:back, journey.rack)}
      >
        <Icon name={icons.undo_2}/>"Undo"
      </button>
      <button
        class="small ghost"
        disabled={not portfolio.history.can_redo() or reshaping.held is not none}
        on.click={desk.retrace(:forward, journey.rack)}
      >
        <Icon name={icons.redo_2}/>"Redo"
      </button>
      <ShareButton/>
    }
    if portfolio.can_bring_back {
      <button class="small bring-back" on.click={desk.bring_back()}>"Bring back my signs"</button>
    }
  </div>
}

view Dots() {
  for i, dot in desk.thing.dots() key i {
    <circle
      class="dot"
      class.reached={passes(desk.line, dot, dot_radius)}
      cx={dot.x}
      cy={dot.y}
      r={dot_radius}
    />
  }
}

view InkWell() {
  <div class="ink-well" class.overdrawn={desk.ink_left < 0}>
    "Ink"
    <div class="gauge" aria-hidden="true">
      <div style.width="{F64(max(desk.ink_left, 0)) * 100.0 / F64(desk.thing.ink)}%"></div>
    </div>
    <span class="number">
      if desk.ink_left < 0 {
        // This rounds up, or the last few drops would be 0.0.
        "{in_squares(-desk.ink_left + square_size / 10 - 1)} squares too long"
      } else {
        "{in_squares(desk.ink_left)} of {desk.thing.ink / square_size} squares left"
      }
    </span>
  </div>
}

// This rounds down, so it never promises ink that isn't there.
fn in_squares(ink: Int) -> Text { "{ink / square_size}.{ink % square_size * 10 / square_size}" }

fn advice() -> Text {
  if drawing.refused is some(attempt) {
    missed = attempt.thing.missed_dots(attempt.points).size.with_noun("dot")
    cause = if is_dry() { "The ink ran out with {missed} to go." } else { "That missed {missed}." }
    return if desk.sign is none {
      "{cause} Try again."
    } else {
      "{cause} Your earlier sign is kept."
    }
  }

  if drawing.draft is not none {
    if is_dry() { return "The pen is dry." }
    if drawing.is_ruling {
      return "Tap for each corner, and tap the last one again to lift the pen."
    }

    return "Go through all three dots, in any order."
  }

  sign = desk.sign
    else return "Draw a sign for “{desk.thing.name}” by dragging, or by tapping from corner to corner. Trace the old picture, or invent your own."
  "Your {desk.thing.name} has {sign.corners().size.with_noun("corner")}. Draw again to replace it."
}

fn reshaping_advice() -> Text {
  if reshaping.refused is some(shape) { return "That {faults_of(shape)}, so it went back." }
  if reshaping.held is some(hold) {
    if desk.thing.allows(hold.shape()) {
      return "Held at {hold.place.x}, {hold.place.y}. Let go or press Enter to keep it. Escape puts it back."
    }

    return "This has {faults_of(hold.shape())}, so it would go back."
  }

  corners = desk.sign?.corners().size else return ""
  count = "Your {desk.thing.name} has {corners.with_noun("corner")}."
  hold =
    reshaping.chosen else return "{count} Drag a handle or a side, or press Space to choose one."
  place = "{hold.place.x}, {hold.place.y}"
  match hold.part {
    :point(_) => "{count} Arrows move the point at {place}, and Space chooses the next."
    :side(_) => "{count} Arrows pull the side at {place}, and Space chooses the next."
  }
}

fn faults_of(shape: Stroke) -> Text {
  var faults = List<Text>()
  missed = desk.thing.missed_dots(shape.points).size
  if missed > 0 { faults.push("missed {missed.with_noun("dot")}") }
  if length(shape.points) > desk.thing.ink { faults.push("used too much ink") }
  faults.join(" and ")
}

// A slanting line can't use up the very last drop, since its end is rounded.
fn is_dry() -> Bool { desk.ink_left <= 1 }
