import ./fixtures { at }
import ./geometry { Point, foot }

const pi = 3.141592653589793

fn line(x1: Int, y1: Int, x2: Int, y2: Int) -> Segment {
  Segment { from: at(x1, y1), to: at(x2, y2) }
}

fn ground_of(width: Int, depth: Int, streams: [Segment], buffer_feet: Int) -> Ground {
  bounds = Rectangle { west: 0, south: 0, east: width * foot, north: depth * foot }
  measure_ground(bounds, streams, buffer_feet * foot)
}

fn expect_area(width: Int, depth: Int, streams: [Segment], buffer_feet: Int, covered: F64) {
  share = F64(ground_of(width, depth, streams, buffer_feet).outside_share)
  exact = 10_000.0 - 10_000.0 * covered / F64(width * depth)
  expect exact <= share <= exact + 50.0
}

test "the area is never under the exact one, nor half a percent of the plot over it" {
  expect_area(220, 198, [line(0, 0, 0, 198)], 110, 110.0 * 198.0)
  expect_area(220, 198, [line(-50, 70, 300, 70)], 25, 220.0 * 50.0)
  expect_area(100, 100, [line(30, 30, 60, 70)], 20, 50.0 * 40.0 + pi * 400.0)
  expect_area(100, 100, [line(50, 50, 50, 50)], 40, pi * 1600.0)
  expect_area(1, 1, [line(0, 0, -9, -9)], 1, pi / 4.0)
  expect_area(2000, 1, [line(0, -1, 2000, 0)], 1, 1000.0 + 0.001)
}

test "buffers that overlap count once, and those beyond the boundary not at all" {
  expect_area(100, 100, [line(50, 0, 50, 100), line(50, 100, 50, 0)], 10, 2000.0)
  expect_area(100, 100, [line(50, 0, 50, 100), line(0, 50, 100, 50)], 10, 3600.0)
  expect_area(100, 100, [line(-20, -500, -20, 500), line(300, 0, 300, 100)], 25, 500.0)
}

test "many narrow buffers on a large plot aren't missed, whichever way they run" {
  (along_x, along_y) = each((true, false), (false, true), (true, true))
  streams = List.filled_by(100, n => 10 + 20 * n).flat_map(it => {
    var lines = List<Segment>()
    if along_x { lines.push(line(0, it, 2000, it)) }
    if along_y { lines.push(line(it, 0, it, 2000)) }
    lines
  })

  expect_area(2000, 2000, streams, 1, if along_x and along_y { 760_000.0 } else { 400_000.0 })
}

test "a stream of five thousand points has the area of the curve that it traces" {
  ring = List.filled_by(5001, n => {
    turn = 2.0 * pi * F64(n) / 5000.0
    (x, y) = (4000.0 + 3000.0 * turn.cos(), 4000.0 + 3000.0 * turn.sin())
    Point { x: x.round().to_int_clamped(0, 8000), y: y.round().to_int_clamped(0, 8000) }
  })

  // Rounding the points moves each bank by under a tenth of a foot.
  streams = List.filled_by(5000, n => Segment { from: ring[n], to: ring[n + 1] })
  expect_area(800, 800, streams, 25, 2.0 * pi * 300.0 * 50.2)
}

test "a buffer that only touches the plot, or has no width, isn't on it" {
  (stream, buffer_feet) = each(
    (line(-25, 0, -25, 100), 25),
    (line(0, 125, 100, 125), 25),
    (line(-15, -20, -90, -90), 25),
    (line(0, 0, 100, 100), 0),
  )
  expect ground_of(100, 100, [stream], buffer_feet)
    == Ground { outside_share: whole_share, has_buffer: false, has_outside: true }
}

test "the least corner of buffer is noticed, and so is the least corner outside one" {
  expect ground_of(2000, 2000, [line(-15, -19, -90, -90)], 25).has_buffer
  expect ground_of(60, 81, [line(0, 0, 0, 0)], 100).has_outside
  expect ground_of(2000, 101, [line(0, 0, 2000, 1)], 100).has_outside
}

test "buffers that only just cover the plot between them leave no ground outside" {
  (streams, buffer_feet): (List<Segment>, Int) = each(
    ([line(0, 0, 0, 0)], 100),
    ([line(0, 0, 0, 80), line(54, 0, 54, 80)], 27),
    ([line(0, 0, 60, 0), line(0, 66, 60, 66)], 33),
    ([line(0, 0, 0, 0), line(60, 0, 60, 0), line(0, 80, 0, 80), line(60, 80, 60, 80)], 50),
    ([line(-60, 0, 60, 160), line(0, -80, 120, 80)], 48),
  )
  expect not ground_of(60, 80, streams, buffer_feet).has_outside
}

// The model shares no code with the strips. It quarters a box until the distance from its middle to
// the nearest stream settles it, and returns the least and the most that can be outside.
fn model_area(
  streams: [Segment],
  reach: F64,
  x: F64,
  y: F64,
  half: F64,
  levels: Int,
) -> (F64, F64) {
  clearance = (streams.map(it => distance_to(it, x, y)).min() else F64.infinity()) - reach
  area = 4.0 * half * half
  if clearance > 1.415 * half { return (area, area) }
  if clearance < -1.415 * half { return (0.0, 0.0) }
  if levels == 0 { return (0.0, area) }

  var least = 0.0, most = 0.0
  for (east, north) in [(-0.5, -0.5), (-0.5, 0.5), (0.5, -0.5), (0.5, 0.5)] {
    part = model_area(streams, reach, x + east * half, y + north * half, half / 2.0, levels - 1)
    least += part.0
    most += part.1
  }

  (least, most)
}

fn distance_to(segment: Segment, x: F64, y: F64) -> F64 {
  (run_x, run_y) = (F64(segment.to.x - segment.from.x), F64(segment.to.y - segment.from.y))
  (east, north) = (x - F64(segment.from.x), y - F64(segment.from.y))
  way = ((east * run_x + north * run_y) / max(run_x * run_x + run_y * run_y, 1.0)).clamp(0.0, 1.0)
  (east - way * run_x).hypot(north - way * run_y)
}

type Nearby = Int where -600 <= it <= 600
type Reach = Int where 1 <= it <= 60
type Bends = List<(Nearby, Nearby, Nearby, Nearby)> where it.size <= 5

test "the area agrees with a plain model, for any streams" (bends: Bends, buffer_feet: Reach) {
  streams =
    bends.map(it => Segment { from: Point { x: it.0, y: it.1 }, to: Point { x: it.2, y: it.3 } })
  bounds = Rectangle { west: -500, south: -500, east: 500, north: 500 }
  ground = measure_ground(bounds, streams, buffer_feet * foot)
  (least, most) = model_area(streams, F64(buffer_feet * foot), 0.0, 0.0, 500.0, 12)
  expect least <= 100.0 * F64(ground.outside_share) <= most + 5000.0
  expect ground.has_outside or least == 0.0
  expect ground.has_buffer or most == 1_000_000.0
}
