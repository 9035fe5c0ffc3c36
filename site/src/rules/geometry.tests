fn circle(x: Coordinate, y: Coordinate, radius: Int) -> Circle {
  Circle { center: Point { x, y }, radius }
}

const diagonal = Segment { from: Point { x: 0, y: 0 }, to: Point { x: 400, y: 300 } }

test "a circle touches the middle of a segment at exactly its radius" {
  expect circle(170, 190, 50).touches(diagonal)
  expect not circle(170, 190, 49).touches(diagonal)
}

test "a segment stops at its ends" {
  expect circle(440, 330, 50).touches(diagonal)
  expect not circle(440, 330, 49).touches(diagonal)
  expect not circle(-40, -30, 49).touches(diagonal)
}

test "the farthest positions don't overflow" {
  far = max_coordinate
  longest = Segment { from: Point { x: -far, y: -far }, to: Point { x: far, y: far } }
  expect not circle(-far, far, 28_284).touches(longest)
  expect circle(-far, far, 28_285).touches(longest)
}

test "touching agrees with a walk along the segment" (center: Point, segment: Segment) {
  var nearest = F64.infinity()
  for step in 0..=2000 {
    share = F64(step) / 2000.0
    x = F64(segment.from.x) + share * F64(segment.to.x - segment.from.x)
    y = F64(segment.from.y) + share * F64(segment.to.y - segment.from.y)
    nearest = min(nearest, (x - F64(center.x)).hypot(y - F64(center.y)))
  }

  // The walk passes within half a step of the nearest point, and a step is under 30.
  radius = nearest.to_int_clamped()
  expect Circle { center, radius: radius + 1 }.touches(segment)
  if radius > 15 {
    expect not Circle { center, radius: radius - 15 }.touches(segment)
  }
}
