// Why an area that no side comes into is all inside the boundary, or all outside it.
//
// Take rays eastward from any two of its points. A side crosses just one of them if just one of its
// ends is between them. Each corner is the end of two sides, so those differences cancel out.
part of boundary

proof fn all_inside_or_all_outside(corners: [Point], area: Rectangle, one: Point, other: Point) {
  require area.has(one) and area.has(other)
  require every at in 0..corners.size { side_from(corners, at).misses(area) }
  claim encloses(corners, one) == encloses(corners, other)

  prove every at in 0..corners.size {
    not side_from(corners, at).has(one) and not side_from(corners, at).has(other)
  } by {
    one_side_differs(side_from(corners, at), area, one, other)
  }

  if corners.size > 0 { differences_cancel(corners, area, one, other, corners.size) }
}

spec fn is_between_rays(corner: Point, area: Rectangle, one: Point, other: Point) -> Bool {
  corner.x > area.east and (corner.y > one.y) != (corner.y > other.y)
}

proof fn differences_cancel(
  corners: [Point],
  area: Rectangle,
  one: Point,
  other: Point,
  count: Int,
) {
  require area.has(one) and area.has(other) and 0 < count <= corners.size
  require every at in 0..corners.size { side_from(corners, at).misses(area) }

  spec end = side_from(corners, count - 1).to
  claim (crosses_oddly(corners, one, count) != crosses_oddly(corners, other, count))
    == (is_between_rays(corners[0], area, one, other) != is_between_rays(end, area, one, other))

  one_side_differs(side_from(corners, count - 1), area, one, other)
  if count > 1 { differences_cancel(corners, area, one, other, count - 1) }
}

proof fn one_side_differs(side: Segment, area: Rectangle, one: Point, other: Point) {
  require area.has(one) and area.has(other) and side.misses(area)
  claim not side.has(one) and not side.has(other)
  claim (side.passes_east_of(one) != side.passes_east_of(other))
    == (is_between_rays(side.from, area, one, other) != is_between_rays(side.to, area, one, other))

  if max(side.from.x, side.to.x) < area.west or min(side.from.x, side.to.x) > area.east {
    // The side is all to the west or all to the east, of both points.
    passes_where_its_ends_are(side, one)
    passes_where_its_ends_are(side, other)
  } else if max(side.from.y, side.to.y) >= area.south
      and min(side.from.y, side.to.y) <= area.north {
    // The area is all to one side of the line, and so are any points level with the side's ends.
    on_the_same_side(side, area, one, other)
    if area.south <= side.from.y <= area.north {
      on_the_same_side(side, area, one, Point { x: area.east, y: side.from.y })
    }

    if area.south <= side.to.y <= area.north {
      on_the_same_side(side, area, one, Point { x: area.east, y: side.to.y })
    }
  }
}

proof fn passes_where_its_ends_are(side: Segment, point: Point) {
  claim if max(side.from.x, side.to.x) < point.x { not side.passes_east_of(point) }
  claim if min(side.from.x, side.to.x) > point.x {
    side.passes_east_of(point) == ((side.from.y > point.y) != (side.to.y > point.y))
  }
}

proof fn on_the_same_side(side: Segment, area: Rectangle, one: Point, other: Point) {
  require area.has(one) and area.has(other) and side.misses(area)
  require max(side.from.x, side.to.x) >= area.west and min(side.from.x, side.to.x) <= area.east
  require max(side.from.y, side.to.y) >= area.south and min(side.from.y, side.to.y) <= area.north
  claim (side.leftward(one) < 0 and side.leftward(other) < 0)
    or (side.leftward(one) > 0 and side.leftward(other) > 0)

  // No point of the area is farther left than one of its corners, or farther right than the
  // opposite.
  (run_x, run_y) = (side.to.x - side.from.x, side.to.y - side.from.y)
  scaling_keeps_between(run_x, one.y, area.south, area.north)
  scaling_keeps_between(run_y, one.x, area.west, area.east)

  // The same goes for the other point.
  scaling_keeps_between(run_x, other.y, area.south, area.north)
  scaling_keeps_between(run_y, other.x, area.west, area.east)
}

proof fn scaling_keeps_between(factor: Int, value: Int, low: Int, high: Int) {
  require low <= value <= high
  claim if factor > 0 {
    factor * low <= factor * value <= factor * high
  } else {
    factor * high <= factor * value <= factor * low
  }
}
