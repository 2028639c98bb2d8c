// What it means to flip a sign, for the claims in flipping.stet and scribes.stet. None of it runs,
// and it mustn't be merged with the code that it checks.
import ./point { Point, sheet_size }
import ./stroke { is_tidy }

// Every point has changed sides, at the same height and in the same order.
pub spec fn is_mirror_image(from: [Point], to: [Point]) -> Bool {
  to.size == from.size
    and every i in 0..from.size { to[i].x == sheet_size - from[i].x and to[i].y == from[i].y }
}

pub proof fn mirror_keeps_corners(from: [Point], to: [Point]) {
  require is_tidy(from) and is_mirror_image(from, to)
  claim is_tidy(to)
}
