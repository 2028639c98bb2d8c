// How a scribe turns a whole sign.
import ./point { nearest_point, sheet_size }
import ./stroke { Stroke }
import ./tilting_spec { Placing, is_tilted, is_turned, lands_at, spans_the_sheet }

// The sine and cosine of a tilt. The prover can't work them out, so tests check that they're right.
pub data Turn { sin: F64, cos: F64 }

pub fn Turn.by(degrees: Int) -> Turn {
  angle = F64(degrees).to_radians()
  Turn { sin: angle.sin_full_range(), cos: angle.cos_full_range() }
}

pub spec fn Turn.is_in_range(self) -> Bool { -1.0 <= @sin <= 1.0 and -1.0 <= @cos <= 1.0 }

// The turned sign goes in the middle of the sheet, and is shrunk only if it wouldn't fit.
pub fn tilt(previous: Stroke, turn: Turn) -> Stroke {
  claim result.points.size <= previous.points.size
  claim if turn.is_in_range() { is_tilted(previous.points, result.points, turn) }

  xs = previous.points.map(point => F64(point.x) * turn.cos - F64(point.y) * turn.sin)
  ys = previous.points.map(point => F64(point.x) * turn.sin + F64(point.y) * turn.cos)
  (across, down) = (extent(xs), extent(ys))
  scale = scale_to_fit(across, down)
  turned = List.filled_by(previous.points.size, i => {
    nearest_point(across.place(xs[i], scale), down.place(ys[i], scale))
  })

  proof if turn.is_in_range() {
    placing = Placing { x: across.middle, y: down.middle, scale }
    prove every x in xs { is_modest(x) }
    prove every y in ys { is_modest(y) }
    prove every i in 0..turned.size { lands_at(previous.points[i], turned[i], turn, placing) } by {
      prove across.holds(xs[i]) and down.holds(ys[i])
      prove -0.1 <= across.place(xs[i], scale) <= 1000.1
      prove -0.1 <= down.place(ys[i], scale) <= 1000.1
    }

    prove every i in 0..turned.size {
      if across.fills_the_sheet(scale) {
        (if across.starts_at(xs[i]) { turned[i].x == 0 })
          and (if across.ends_at(xs[i]) { turned[i].x == sheet_size })
      }
    }

    prove every i in 0..turned.size {
      if down.fills_the_sheet(scale) {
        (if down.starts_at(ys[i]) { turned[i].y == 0 })
          and (if down.ends_at(ys[i]) { turned[i].y == sheet_size })
      }
    }

    prove scale == 1.0 or spans_the_sheet(turned)
    prove is_turned(previous.points, turned, turn, placing)
  }

  Stroke.through(turned)
}

// How far a turned sign reaches in one direction.
data Extent { middle: F64, size: F64 }

// The proof allows a little room for the rounding of floats.
spec fn is_modest(value: F64) -> Bool { -2000.0 <= value <= 2000.0 }
spec fn Extent.is_modest(self) -> Bool { is_modest(@middle) and 0.0 <= @size <= 4000.0 }

spec fn Extent.holds(self, value: F64) -> Bool {
  is_modest(value) and (value - @middle).abs() <= @size / 2.0 + 1e-6
}

spec fn Extent.starts_at(self, value: F64) -> Bool { value - @middle <= -@size / 2.0 + 1e-6 }
spec fn Extent.ends_at(self, value: F64) -> Bool { value - @middle >= @size / 2.0 - 1e-6 }
spec fn Extent.fits(self, scale: F64) -> Bool { 0.0 < scale <= 1.0 and @size * scale <= 1000.001 }
spec fn Extent.fills_the_sheet(self, scale: F64) -> Bool { @size * scale >= 999.999 }

fn extent(values: [F64]) -> Extent {
  spec are_modest = every value in values { is_modest(value) }
  claim if are_modest {
    result.is_modest() and every value in values { result.holds(value) }
  }

  claim if are_modest {
    (any value in values { result.starts_at(value) })
      and any value in values { result.ends_at(value) }
  }

  var low = values[0], high = values[0]
  for at, value in values {
    invariant if are_modest {
      -2000.0 <= low <= high <= 2000.0 and every seen in values[..at] { low <= seen <= high }
    }

    invariant if are_modest { values.has(low) and values.has(high) }

    (low, high) = (min(low, value), max(high, value))
  }

  Extent { middle: (low + high) / 2.0, size: high - low }
}

fn scale_to_fit(across: Extent, down: Extent) -> F64 {
  claim if across.is_modest() and down.is_modest() {
    across.fits(result)
      and down.fits(result)
      and (result == 1.0 or across.fills_the_sheet(result) or down.fills_the_sheet(result))
  }

  min(1.0, F64(sheet_size) / max(1.0, max(across.size, down.size)))
}

fn Extent.place(self, value: F64, scale: F64) -> F64 {
  claim if @is_modest() and @holds(value) and @fits(scale) {
    -0.1 <= result <= 1000.1
      and (if @fills_the_sheet(scale) and @starts_at(value) { result <= 0.1 })
      and (if @fills_the_sheet(scale) and @ends_at(value) { result >= 999.9 })
  }

  F64(sheet_size) / 2.0 + (value - @middle) * scale
}
