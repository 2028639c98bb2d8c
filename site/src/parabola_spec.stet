// The algebra behind the proof that a gap is measured to the closest place on a line. None of it
// runs.

// A place that's `part` out of `whole` of the way along a line.
pub spec data Share { part: Int, whole: Int }

pub spec fn Share.is_on_the_line(self) -> Bool { 0 <= @part <= @whole and @whole > 0 }

// One coordinate of that place, times `whole`.
pub spec fn Share.between(self, from: Int, to: Int) -> Int { from * @whole + (to - from) * @part }

// The curve start + 2 lean t + steepness t², for t from 0 to 1.
pub spec data Parabola { start: Int, lean: Int, steepness: Int }

// This is multiplied by the square of `whole`, which keeps it in whole numbers.
pub spec fn Parabola.height_at(self, share: Share) -> Int {
  (part, whole) = (share.part, share.whole)
  @start * (whole * whole) + 2 * @lean * whole * part + @steepness * part * part
}

pub spec fn Parabola.lowest(self) -> Share {
  if @lean >= 0 { return Share { part: 0, whole: 1 } }
  if -@lean >= @steepness { return Share { part: 1, whole: 1 } }
  Share { part: -@lean, whole: @steepness }
}

pub spec fn Parabola.dips_to(self, limit: Int) -> Bool {
  opaque

  if @lean >= 0 { return @start <= limit }
  if -@lean >= @steepness { return @start + 2 * @lean + @steepness <= limit }
  @start * @steepness - @lean * @lean <= limit * @steepness
}

// The lowest point is at one end or the other, or else at the vertex, and may be rounded up.
pub spec fn Parabola.is_lowest_at(self, low: Int) -> Bool {
  if @lean >= 0 { return low == @start }
  if -@lean >= @steepness { return low == @start + 2 * @lean + @steepness }
  (low - 1) * @steepness < @start * @steepness - @lean * @lean <= low * @steepness
}

pub proof fn lowest_is_reached(curve: Parabola, limit: Int) {
  spec share = curve.lowest()
  claim if curve.dips_to(limit) {
    curve.height_at(share) <= limit * (share.whole * share.whole)
  }
}

pub proof fn nowhere_lower(curve: Parabola, share: Share, limit: Int) {
  require curve.steepness >= 0 and share.is_on_the_line()
  require curve.height_at(share) <= limit * (share.whole * share.whole)
  claim curve.dips_to(limit)

  (start, lean, steepness) = (curve.start, curve.lean, curve.steepness)
  (part, whole, height) = (share.part, share.whole, curve.height_at(share))
  if lean >= 0 {
    // The curve only rises from its start.
    prove height >= start * (whole * whole)
  } else if -lean >= steepness {
    // It's still falling at its end.
    slope = -2 * lean * whole - steepness * (whole + part)
    prove slope >= 0
  } else {
    // This completes the square.
    (floor, offset) = (start * steepness - lean * lean, steepness * part + lean * whole)
    prove height * steepness == floor * (whole * whole) + offset * offset
    prove floor * (whole * whole) <= (limit * steepness) * (whole * whole)
  }
}
