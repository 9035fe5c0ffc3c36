// Why `Segment.comes_within` needs to try only three places on a segment: its ends, and the place
// that's level with the point.
part of geometry

proof fn three_places_suffice(segment: Segment, point: Point, reach: Int, per: Int, way: Fraction) {
  require per > 0

  spec run_x = segment.to.x - segment.from.x
  spec run_y = segment.to.y - segment.from.y
  spec offset_x = point.x - segment.from.x
  spec offset_y = point.y - segment.from.y
  spec along = offset_x * run_x + offset_y * run_y
  spec aside = offset_x * run_y - offset_y * run_x

  // These lengths are all squared.
  spec length = run_x * run_x + run_y * run_y
  spec to_start = offset_x * offset_x + offset_y * offset_y
  spec to_end = to_start - 2 * along + length
  spec limit = reach * reach
  spec scale = per * per

  spec is_near_middle = 0 < along < length and aside * aside <= limit * length / scale
  claim if segment.passes_near(point, reach, per, way) {
    scale * to_start <= limit or scale * to_end <= limit or is_near_middle
  }

  claim if is_near_middle and way.part == along and way.whole == length {
    segment.passes_near(point, reach, per, way)
  }

  where_excess_is_least(scale * to_start - limit, scale * along, scale * length, way)
}

// How far the squared distance to a place on the segment is over the limit, times `whole` squared.
// It's a parabola, which is at `start` where the segment begins.
spec fn excess(start: Int, along: Int, length: Int, way: Fraction) -> Int {
  (part, whole) = (way.part, way.whole)
  whole * whole * start - 2 * whole * part * along + part * part * length
}

proof fn where_excess_is_least(start: Int, along: Int, length: Int, way: Fraction) {
  require length >= 0

  spec part = way.part
  spec whole = way.whole
  spec rest = whole - part
  spec end = start - 2 * along + length
  spec middle = start * length - along * along
  spec here = excess(start, along, length, way)
  claim if whole > 0 and 0 <= part <= whole and here <= 0 {
    start <= 0 or end <= 0 or (0 < along < length and middle <= 0)
  }

  claim if part == along and whole == length and middle <= 0 { here <= 0 }

  if whole > 0 and 0 <= part <= whole {
    if along <= 0 {
      // The segment leads away from the point, so its start is nearest.
      prove here >= whole * whole * start
    } else if along >= length {
      // It stops short of the point, so its end is nearest.
      prove here == whole * whole * end + 2 * whole * rest * (along - length) + rest * rest * length
      mul_nonnegative(whole * rest, along - length)
    } else {
      // It passes the point, and no place is nearer than the one that's level with it.
      spec miss = whole * along - part * length
      prove here * length == miss * miss + whole * whole * middle
      prove here * length >= whole * whole * middle
    }
  }
}
