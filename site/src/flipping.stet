// How a scribe who writes the other way flips a sign.
import ./flipping_spec { is_mirror_image, mirror_keeps_corners }
import ./point { at, sheet_size }
import ./stroke { Stroke }

pub fn flip(previous: Stroke) -> Stroke {
  claim is_mirror_image(previous.points, result.points)

  flipped = previous.points.map(point => at(sheet_size - point.x, point.y))
  proof mirror_keeps_corners(previous.points, flipped)
  Stroke.through(flipped)
}
