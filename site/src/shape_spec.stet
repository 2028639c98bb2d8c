// What it means for two strokes to leave the same ink, for the claims in shape.stet. None of it
// runs.
import ./parabola_spec { Share }
import ./point { Point }
import ./stroke { Bounds }

// Whether a place on the line from a to b is also a place on the line from c to d.
pub spec fn is_same_place(
  a: Point,
  b: Point,
  share: Share,
  c: Point,
  d: Point,
  its_share: Share,
) -> Bool {
  share.is_on_the_line()
    and its_share.is_on_the_line()
    and share.between(a.x, b.x) * its_share.whole == its_share.between(c.x, d.x) * share.whole
    and share.between(a.y, b.y) * its_share.whole == its_share.between(c.y, d.y) * share.whole
}

spec fn is_on(a: Point, b: Point, share: Share, cover: [Point]) -> Bool {
  any j in 0..cover.size {
    any its_share: Share {
      is_same_place(a, b, share, cover[max(j - 1, 0)], cover[j], its_share)
    }
  }
}

// Whether every place on one stroke is somewhere on another. Side 0 is the pen's first touch.
pub spec fn is_covered(part: [Point], cover: [Point]) -> Bool {
  every i in 0..part.size {
    every share: Share {
      if share.is_on_the_line() { is_on(part[max(i - 1, 0)], part[i], share, cover) }
    }
  }
}

spec fn is_in(point: Point, box: Bounds) -> Bool {
  0 <= point.x - box.left <= box.width and 0 <= point.y - box.top <= box.height
}

pub proof fn stays_in_the_box(part: [Point], cover: [Point], box: Bounds) {
  require is_covered(part, cover) and every point in cover { is_in(point, box) }
  claim every point in part { is_in(point, box) }

  prove every i, point in part { is_in(point, box) } by {
    (before, end) = (part[max(i - 1, 0)], Share { part: 1, whole: 1 })
    prove every j in 0..cover.size {
      every its_share: Share {
        if is_same_place(before, point, end, cover[max(j - 1, 0)], cover[j], its_share) {
          is_in(point, box)
        }
      }
    }
  }
}
