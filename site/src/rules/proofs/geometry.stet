// Why `Segment.comes_within` needs to try only three places on a segment: its ends, and the place
// that's level with the point.
part of geometry

proof fn three_places_suffice(segment: Segment, point: Point, reach: Int, per: Int, way: Fraction) {
  require per > 0

  spec run_x = segment.to.x - segment.from.x
  spec run_y = segment.to.y - segment.from.y
  spec offset_x = point.x - segment.from.x
  spec offset_y = point.y - segment.from.y
  spec along = offset_x * run_x + offset_y * run_y
  spec aside = offset_x * run_y - offset_y * run_x

  // These lengths are all squared.
  spec length = run_x * run_x + run_y * run_y
  spec to_start = offset_x * offset_x + offset_y * offset_y
  spec to_end = to_start - 2 * along + length
  spec limit = reach * reach
  spec scale = per * per

  spec is_near_middle = 0 < along < length and aside * aside <= limit * length / scale
  claim if segment.passes_near(point, reach, per, way) {
    scale * to_start <= limit or scale * to_end <= limit or is_near_middle
  }

  claim if is_near_middle and way.part == along and way.whole == length {
    segment.passes_near(point, reach, per, way)
  }

  // Dividing the limit gives the same answer as multiplying the distance, and can't overflow.
  dividing_is_exact(aside * aside, limit * length, scale)
  scaling_keeps_the_sign(scale, scale * (aside * aside) - limit * length)
  spec here = excess(scale * to_start - limit, scale * along, scale * length, way)
  prove segment.passes_near(point, reach, per, way)
    == (way.whole > 0 and 0 <= way.part <= way.whole and here <= 0)
  prove (0 < scale * along < scale * length) == (0 < along < length)
  where_excess_is_least(scale * to_start - limit, scale * along, scale * length, way)
}

proof fn dividing_is_exact(small: Int, large: Int, scale: Int) {
  require large >= 0 and scale > 0
  claim (small <= large / scale) == (scale * small <= large)
}

proof fn scaling_keeps_the_sign(scale: Int, value: Int) {
  require scale > 0
  claim (scale * value <= 0) == (value <= 0)
}

// How far the squared distance to a place on the segment is over the limit, times `whole` squared.
// It's a parabola, which is at `start` where the segment begins.
spec fn excess(start: Int, along: Int, length: Int, way: Fraction) -> Int {
  (part, whole) = (way.part, way.whole)
  whole * whole * start - 2 * whole * part * along + part * part * length
}

proof fn where_excess_is_least(start: Int, along: Int, length: Int, way: Fraction) {
  require length >= 0

  spec part = way.part
  spec whole = way.whole
  spec rest = whole - part
  spec end = start - 2 * along + length
  spec middle = start * length - along * along
  spec here = excess(start, along, length, way)
  claim if whole > 0 and 0 <= part <= whole and here <= 0 {
    start <= 0 or end <= 0 or (0 < along < length and middle <= 0)
  }

  claim if whole > 0 and length > 0 and whole * along == part * length and middle <= 0 { here <= 0 }

  prove here * length
    == (whole * along - part * length) * (whole * along - part * length) + whole * whole * middle
  if whole > 0 and 0 <= part <= whole {
    if along <= 0 {
      // The segment leads away from the point, so its start is nearest.
      prove here >= whole * whole * start
    } else if along >= length {
      // It stops short of the point, so its end is nearest.
      prove here == whole * whole * end + 2 * whole * rest * (along - length) + rest * rest * length
      mul_nonnegative(whole * rest, along - length)
    } else {
      // It passes the point, and no place is nearer than the one that's level with it.
      prove here * length >= whole * whole * middle
    }
  }
}
