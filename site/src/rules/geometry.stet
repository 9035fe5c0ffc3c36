// Shapes on the ground. Every length is a whole number of tenths of a foot, so that no limit is
// ever passed by a rounding error.
import json { Json }

pub const foot = 10

// How far a position may be from the plot's origin, each way.
pub const max_coordinate = 2000 * foot

pub type Coordinate = Int where -max_coordinate <= it <= max_coordinate

// x grows to the east, and y to the north.
pub data Point { x: Coordinate, y: Coordinate }
pub Point is Json

// A rectangle includes its edges, and so does a circle.
pub data Rectangle { west: Coordinate, south: Coordinate, east: Coordinate, north: Coordinate }
  where west <= east and south <= north

pub Rectangle is Json

pub data Circle { center: Point, radius: Int }

pub data Segment { from: Point, to: Point }
pub Segment is Json

pub fn square(n: Int) -> Int { n * n }

pub fn Point.distance_squared(self, other: Point) -> Int {
  square(@x - other.x) + square(@y - other.y)
}

// The distance is rounded down.
pub fn Point.distance(self, other: Point) -> Int { @distance_squared(other).isqrt() }

pub fn Rectangle.width(self) -> Int { @east - @west }
pub fn Rectangle.depth(self) -> Int { @north - @south }
pub fn Rectangle.area(self) -> Int { @width() * @depth() }

pub fn Rectangle.has(self, point: Point) -> Bool {
  @west <= point.x <= @east and @south <= point.y <= @north
}

pub fn Circle.has(self, point: Point) -> Bool { point.distance_squared(@center) <= square(@radius) }

// Whether any part of the segment is in the circle.
pub fn Circle.touches(self, segment: Segment) -> Bool {
  if @has(segment.from) or @has(segment.to) { return true }

  (run_x, run_y) = (segment.to.x - segment.from.x, segment.to.y - segment.from.y)
  (offset_x, offset_y) = (@center.x - segment.from.x, @center.y - segment.from.y)
  length_squared = square(run_x) + square(run_y)

  // These place the center along the segment and to one side of it, both times its length.
  along = offset_x * run_x + offset_y * run_y
  aside = offset_x * run_y - offset_y * run_x
  0 < along < length_squared and square(aside) <= square(@radius) * length_squared
}
