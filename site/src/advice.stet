// The words under the sheet, which say what has just happened or what to do next.
import ./desk
import ./drawing
import ./reshaping
import ./stroke { Stroke, length }

pub view Advice() {
  <p
    class="advice"
    class.refused={drawing.refused is not none or reshaping.refused is not none}
    role="status"
  >
    if desk.is_reshaping { {reshaping_advice()} } else { {drawing_advice()} }
  </p>
}

fn drawing_advice() -> Text {
  if drawing.refused is some(attempt) {
    missed = attempt.thing.missed_dots(attempt.points).size.with_noun("dot")
    cause = if is_dry() { "The ink ran out with {missed} to go." } else { "That missed {missed}." }
    return if desk.sign is none {
      "{cause} Try again."
    } else {
      "{cause} Your earlier sign is kept."
    }
  }

  if drawing.draft is not none {
    if is_dry() { return "The pen is dry." }
    if drawing.is_ruling {
      return "Tap for each corner, and tap the last one again to lift the pen."
    }

    return "Go through all three dots, in any order."
  }

  sign = desk.sign
    else return "Draw a sign for “{desk.thing.name}” by dragging, or by tapping from corner to corner. Trace the old picture, or invent your own."
  "Your {desk.thing.name} has {sign.corners().size.with_noun("corner")}. Draw again to replace it."
}

// A slanting line can't use up the very last drop, since its end is rounded.
fn is_dry() -> Bool { desk.ink_left <= 1 }

fn reshaping_advice() -> Text {
  if reshaping.refused is some(shape) { return "That {faults_of(shape)}, so it went back." }
  if reshaping.held is some(hold) {
    if desk.thing.allows(hold.shape()) {
      return "Held at {hold.place.x}, {hold.place.y}. Let go or press Enter to keep it. Escape puts it back."
    }

    return "This has {faults_of(hold.shape())}, so it would go back."
  }

  corners = desk.sign?.corners().size else return ""
  count = "Your {desk.thing.name} has {corners.with_noun("corner")}."
  hold =
    reshaping.chosen else return "{count} Drag a handle or a side, or press Space to choose one."
  place = "{hold.place.x}, {hold.place.y}"
  match hold.part {
    :point(_) => "{count} Arrows move the point at {place}, and Space chooses the next."
    :side(_) => "{count} Arrows pull the side at {place}, and Space chooses the next."
  }
}

fn faults_of(shape: Stroke) -> Text {
  var faults = List<Text>()
  missed = desk.thing.missed_dots(shape.points).size
  if missed > 0 { faults.push("missed {missed.with_noun("dot")}") }
  if length(shape.points) > desk.thing.ink { faults.push("used too much ink") }
  faults.join(" and ")
}
