// The sheet that the player draws on. It hands all its input to the desk.
import ./desk
import ./drawing
import ./glyph { Ink, svg_points }
import ./input { Input, Pointer }
import ./pen { farthest_toward }
import ./point { Point, sheet_size, square_size }
import ./reshaping
import ./stroke { passes }
import ./things { dot_radius }

pub view Sheet() {
  <svg
    id="sheet"
    class="sheet papyrus"
    class.refused={drawing.refused is not none}
    class.reshaping={desk.is_reshaping}
    viewBox="0 0 {sheet_size} {sheet_size}"
    role="application"
    aria-label={
      if desk.is_reshaping {
        "Reshaping sheet. Space chooses the next point or side, arrow keys move it, Enter lets go, and Delete removes a point."
      } else {
        "Drawing sheet. Arrow keys aim, Space makes a corner, and Enter lifts the pen."
      }
    }
    tabindex="0"
    on.keydown={steer(event)}
    on.pointerleave={drawing.stop_aiming()}
    on.pointerdown={if event.button == 0 { desk.handle(:press(Pointer.of(event))) }}
    on.pointermove={desk.handle(:move(Pointer.of(event)))}
    on.pointerup={desk.handle(:release(Pointer.of(event)))}
    on.pointercancel={desk.handle(:cancel(Pointer.of(event)))}
  >
    for at in square_size..sheet_size by square_size {
      <path class="ruling" d="M {at} 0 V {sheet_size} M 0 {at} H {sheet_size}"/>
    }
    // The dotted guide is the sign that would be replaced, or the old picture if there's none yet.
    <polyline class="guide" points={svg_points((desk.sign else desk.thing.picture()).points)}/>
    if desk.line.is_empty() {
      <text class="prompt" x="500" y="66">"Draw one stroke through the three dots"</text>
    }
    <Dots/>
    <g class="stroke"><Ink points={desk.line} nib={15}/></g>
    if desk.is_reshaping { <Handles/> } else { <PenMarks/> }
  </svg>
}

fn steer(event: KeyEvent) {
  input = Input.of_key(event) else return
  if desk.handle(input) { event.prevent_default() }
}

view Dots() {
  for i, dot in desk.thing.dots() key i {
    <circle
      class="dot"
      class.reached={passes(desk.line, dot, dot_radius)}
      cx={dot.x}
      cy={dot.y}
      r={dot_radius}
    />
  }
}

view Handles() {
  live points = reshaping.chosen?.points() else desk.line

  for i, point in @points key i {
    <circle class="handle" cx={point.x} cy={point.y} r="17"/>
  }

  hold = reshaping.chosen else return

  if hold.position() is none and hold.part is :side(i) {
    <polyline class="chosen-side" points={svg_points(hold.sign.points[i..=i + 1])}/>
  }
  <circle class="chosen" cx={hold.place.x} cy={hold.place.y} r="24"/>
}

view PenMarks() {
  if drawing.draft is none and drawing.refused is none and desk.sign is some(sign) {
    for i, corner in sign.corners() key i {
      <circle class="corner" cx={corner.x} cy={corner.y} r="5"/>
    }
  }
  if drawing.is_ruling and drawing.draft?.tip() is some(tip) {
    <circle class="tip" cx={tip.x} cy={tip.y} r="26"/>
  }
  if drawing.aim is some(aim) { <Aim place={aim}/> }
}

view Aim(place: Point) {
  if drawing.is_ruling and drawing.draft is some(draft) {
    end = farthest_toward(draft.tip(), place, draft.ink_left())
    <polyline class="next-line" points={svg_points([draft.tip(), end])}/>
  }
  <path class="aim" d="M {place.x} {place.y} m -24 0 h 48 m -24 -24 v 48"/>
}
