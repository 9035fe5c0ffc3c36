// Shapes on the ground. Every length is a whole number of tenths of a foot, so that no limit is
// ever passed by a rounding error.
import json { Json }

part proofs/geometry

pub const foot = 10

// How far a position may be from the plot's origin, each way.
pub const max_coordinate = 2000 * foot

pub type Coordinate = Int where -max_coordinate <= it <= max_coordinate

// x grows to the east, and y to the north.
pub data Point { x: Coordinate, y: Coordinate }
pub Point is Json

// A rectangle includes its edges, and so does a circle.
pub data Rectangle { west: Coordinate, south: Coordinate, east: Coordinate, north: Coordinate }
  where west <= east and south <= north

pub Rectangle is Json

pub data Circle { center: Point, radius: Int }

pub data Segment { from: Point, to: Point }
pub Segment is Json

pub fn square(n: Int) -> Int { n * n }

pub fn Point.distance_squared(self, other: Point) -> Int {
  square(@x - other.x) + square(@y - other.y)
}

// The distance is rounded down.
pub fn Point.distance(self, other: Point) -> Int { @distance_squared(other).isqrt() }

pub fn Rectangle.width(self) -> Int { @east - @west }
pub fn Rectangle.depth(self) -> Int { @north - @south }
pub fn Rectangle.area(self) -> Int { @width() * @depth() }

pub fn Rectangle.corners(self) -> List<Point> {
  [
    Point { x: @west, y: @south },
    Point { x: @east, y: @south },
    Point { x: @east, y: @north },
    Point { x: @west, y: @north },
  ]
}

pub fn Rectangle.has(self, point: Point) -> Bool {
  @west <= point.x <= @east and @south <= point.y <= @north
}

// The least rectangle that has all the points, with a margin as far as there are coordinates for
// it.
pub fn box_around(points: [Point], margin: Int = 0) -> Rectangle {
  (west, east) = ends_of(points.map(point => Int(point.x)), margin)
  (south, north) = ends_of(points.map(point => Int(point.y)), margin)
  Rectangle { west, south, east, north }
}

fn ends_of(values: [Int], margin: Int) -> (Coordinate, Coordinate) {
  (some(low), some(high)) = (values.min(), values.max()) else panic("there's always a point")
  (max(low - margin, -max_coordinate), min(high + margin, max_coordinate))
}

pub fn Circle.has(self, point: Point) -> Bool { point.distance_squared(@center) <= square(@radius) }

// How far the point is to the left of the segment's line, times the segment's length.
pub fn Segment.leftward(self, point: Point) -> Int {
  (@to.x - @from.x) * (point.y - @from.y) - (@to.y - @from.y) * (point.x - @from.x)
}

pub fn Segment.has(self, point: Point) -> Bool {
  min(@from.y, @to.y) <= point.y <= max(@from.y, @to.y)
    and min(@from.x, @to.x) <= point.x <= max(@from.x, @to.x)
    and @leftward(point) == 0
}

// This counts the south end and not the north, so a ray through a boundary's corner crosses it
// once.
pub fn Segment.passes_east_of(self, point: Point) -> Bool {
  (@from.y <= point.y < @to.y and @leftward(point) > 0)
    or (@to.y <= point.y < @from.y and @leftward(point) < 0)
}

// Whether the area is clear of the box around the segment, or all to one side of its line.
pub fn Segment.misses(self, area: Rectangle) -> Bool {
  if max(@from.x, @to.x) < area.west or min(@from.x, @to.x) > area.east { return true }
  if max(@from.y, @to.y) < area.south or min(@from.y, @to.y) > area.north { return true }

  (left_x, right_x) = if @from.y < @to.y { (area.west, area.east) } else { (area.east, area.west) }
  (left_y, right_y) = if @from.x < @to.x {
    (area.north, area.south)
  } else {
    (area.south, area.north)
  }

  @leftward(Point { x: left_x, y: left_y }) < 0 or @leftward(Point { x: right_x, y: right_y }) > 0
}

pub fn Segment.meets(self, other: Segment) -> Bool {
  (@separates(other.from, other.to) and other.separates(@from, @to))
    or @has(other.from)
    or @has(other.to)
    or other.has(@from)
    or other.has(@to)
}

fn Segment.separates(self, one: Point, other: Point) -> Bool {
  min(@leftward(one), @leftward(other)) < 0 < max(@leftward(one), @leftward(other))
}

// A fraction of the way along a segment. It can be as fine as you like, so it reaches the places
// that lie between whole tenths of a foot.
pub spec data Fraction { part: Int, whole: Int }

// Whether the place that's this far along the segment is within `reach / per` of `point`.
pub spec fn Segment.passes_near(self, point: Point, reach: Int, per: Int, way: Fraction) -> Bool {
  // Each length is multiplied by `whole` and by `per`, so nothing is rounded.
  (part, whole) = (way.part, way.whole)
  east = (whole - part) * @from.x + part * @to.x - whole * point.x
  north = (whole - part) * @from.y + part * @to.y - whole * point.y
  whole > 0
    and 0 <= part <= whole
    and per * per * (east * east + north * north) <= whole * whole * reach * reach
}

// Whether any part of the segment is in the circle.
pub fn Circle.touches(self, segment: Segment) -> Bool {
  claim result == any way: Fraction { segment.passes_near(@center, @radius, 1, way) }

  segment.comes_within(@center, @radius)
}

// Whether any part of the segment is within `reach / per` of the point.
pub fn Segment.comes_within(self, point: Point, reach: Int, per: Int = 1) -> Bool {
  require per > 0
  claim result == any way: Fraction { @passes_near(point, reach, per, way) }

  is_near_start = square(per) * point.distance_squared(@from) <= square(reach)
  is_near_end = square(per) * point.distance_squared(@to) <= square(reach)
  prove is_near_start == @passes_near(point, reach, per, Fraction { part: 0, whole: 1 })
  prove is_near_end == @passes_near(point, reach, per, Fraction { part: 1, whole: 1 })
  if is_near_start or is_near_end { return true }

  (run_x, run_y) = (@to.x - @from.x, @to.y - @from.y)
  (offset_x, offset_y) = (point.x - @from.x, point.y - @from.y)
  length_squared = square(run_x) + square(run_y)

  // These place the point along the segment and to one side of it, both times its length.
  along = offset_x * run_x + offset_y * run_y
  aside = offset_x * run_y - offset_y * run_x
  is_near =
    0 < along < length_squared and square(aside) <= square(reach) * length_squared / square(per)
  proof three_places_suffice(self, point, reach, per, Fraction {
    part: along,
    whole: length_squared,
  })

  prove every way: Fraction { is_near or not @passes_near(point, reach, per, way) } by {
    three_places_suffice(self, point, reach, per, way)
  }

  is_near
}
