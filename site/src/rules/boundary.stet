// A boundary runs through its corners in order, and from the last back to the first.
import ./geometry { Coordinate, Point, Rectangle, Segment }

part proofs/boundary

// The side that starts at this corner.
pub fn side_from(corners: [Point], at: Int) -> Segment {
  require 0 <= at < corners.size

  Segment { from: corners[at], to: corners[if at + 1 < corners.size { at + 1 } else { 0 }] }
}

pub fn sides_of(corners: [Point]) -> List<Segment> {
  List.filled_by(corners.size, at => side_from(corners, at))
}

// The area is doubled so that it's a whole number.
pub fn twice_area_within(corners: [Point]) -> Int {
  sides_of(corners).sum(side => side.from.x * side.to.y - side.to.x * side.from.y).abs()
}

// Whether the point is inside the boundary or on it. From inside, a ray crosses the boundary an odd
// number of times.
pub fn encloses(corners: [Point], point: Point) -> Bool {
  spec is_on_side = any at in 0..corners.size { side_from(corners, at).has(point) }
  claim result == (is_on_side or crosses_oddly(corners, point, corners.size))

  var is_inside = false
  for at in 0..corners.size {
    side = side_from(corners, at)
    if side.has(point) { return true }
    if side.passes_east_of(point) { is_inside = not is_inside }
  }

  is_inside
}

// Whether an odd number of the first `count` sides pass east of the point.
spec fn crosses_oddly(corners: [Point], point: Point, count: Int) -> Bool {
  if not (0 < count <= corners.size) { return false }
  crosses_oddly(corners, point, count - 1) != side_from(corners, count - 1).passes_east_of(point)
}

// Whether the whole area is surely beyond the boundary: no side comes into it, and one of its
// points is outside.
pub fn is_beyond(area: Rectangle, corners: [Point]) -> Bool {
  claim if result {
    every point: Point { not (area.has(point) and encloses(corners, point)) }
  }

  for at in 0..corners.size {
    if not side_from(corners, at).misses(area) { return false }
  }

  southwest = Point { x: area.west, y: area.south }
  prove every point: Point {
    if area.has(point) { encloses(corners, point) == encloses(corners, southwest) }
  } by {
    all_inside_or_all_outside(corners, area, point, southwest)
  }

  not encloses(corners, southwest)
}

pub fn are_in_line(corners: [Point]) -> Bool {
  sides_of(corners).all(side => corners.all(corner => side.leftward(corner) == 0))
}

// Finds where the boundary crosses or touches itself, and returns the corners at which those two
// sides start. Sides that share a corner needn't be compared: if one doubles back along the other,
// it touches a third too, unless all the corners are in line.
pub fn sides_that_meet(corners: [Point]) -> (Int, Int)? {
  sides = sides_of(corners)
  for first, side in sides {
    for second in first + 2..(if first == 0 { sides.size - 1 } else { sides.size }) {
      if side.meets(sides[second]) { return (first, second) }
    }
  }

  none
}
