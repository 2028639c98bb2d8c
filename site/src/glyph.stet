// Strokes, as a reed pen would leave them.
import ./point { Point }
import ./stroke { Stroke }
import ./trimming { Lines }

// The points in the form that a <polyline> takes. One point is repeated, or it wouldn't show.
pub fn svg_points(points: [Point]) -> Text {
  pairs = points.map(point => "{point.x},{point.y}").join(" ")
  if points.size == 1 { "{pairs} {pairs}" } else { pairs }
}

// Three lines side by side make a slanted nib, which is thick one way and thin the other.
pub view Ink(points: [Point], nib: Int) {
  live pairs = svg_points(points)

  <g class="ink" stroke-width={nib}>
    <polyline class="line" points={@pairs} pathLength="1"/>
    for shift in [-nib / 3, nib / 3] {
      <polyline points={@pairs} pathLength="1" transform="translate({shift} {-shift})"/>
    }
  </g>
}

// A sign on its own scrap of papyrus. The words beside it say what it is. `model` is the sign
// that it was copied from, which shows faintly behind it, as do a trimmer's `lines`.
pub view Glyph(stroke: Stroke, model: read Stroke? = none, lines: Lines? = none, ...svg) {
  <svg class="glyph papyrus" viewBox="-110 -110 1220 1220" aria-hidden="true" ...>
    if lines is some(ruled) {
      for i, y in [ruled.top, ruled.bottom] key i {
        <line class="ruled-line" x1="-110" y1={y} x2="1110" y2={y}/>
      }
    }
    if model is some(ghost) {
      <polyline class="ghost-line" points={svg_points(ghost.points)}/>
    }
    <Ink points={stroke.points} nib={36}/>
  </svg>
}
