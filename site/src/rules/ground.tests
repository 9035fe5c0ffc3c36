import ./fixtures { Sketch, at, corners_at, ell, untangled }
import ./geometry { Rectangle, foot }

const pi = 3.141592653589793

fn line(x1: Int, y1: Int, x2: Int, y2: Int) -> Segment {
  Segment { from: at(x1, y1), to: at(x2, y2) }
}

fn ground_of(width: Int, depth: Int, streams: [Segment], buffer_feet: Int) -> Ground {
  bounds = Rectangle { west: 0, south: 0, east: width * foot, north: depth * foot }
  measure_ground(bounds.corners(), streams, buffer_feet * foot)
}

fn expect_area(width: Int, depth: Int, streams: [Segment], buffer_feet: Int, covered: F64) {
  share = F64(ground_of(width, depth, streams, buffer_feet).outside_share)
  exact = 10_000.0 - 10_000.0 * covered / F64(width * depth)
  expect exact <= share <= exact + 50.0
}

test "the area is never under the exact one, nor half a percent of the plot over it" {
  expect_area(220, 198, [line(0, 0, 0, 198)], 110, 110.0 * 198.0)
  expect_area(220, 198, [line(-50, 70, 300, 70)], 25, 220.0 * 50.0)
  expect_area(100, 100, [line(30, 30, 60, 70)], 20, 50.0 * 40.0 + pi * 400.0)
  expect_area(100, 100, [line(50, 50, 50, 50)], 40, pi * 1600.0)
  expect_area(1, 1, [line(0, 0, -9, -9)], 1, pi / 4.0)
  expect_area(2000, 1, [line(0, -1, 2000, 0)], 1, 1000.0 + 0.001)
}

test "buffers that overlap count once, and those beyond the boundary not at all" {
  expect_area(100, 100, [line(50, 0, 50, 100), line(50, 100, 50, 0)], 10, 2000.0)
  expect_area(100, 100, [line(50, 0, 50, 100), line(0, 50, 100, 50)], 10, 3600.0)
  expect_area(100, 100, [line(-20, -500, -20, 500), line(300, 0, 300, 100)], 25, 500.0)
}

test "many narrow buffers on a large plot aren't missed, whichever way they run" {
  (along_x, along_y) = each((true, false), (false, true), (true, true))
  streams = List.filled_by(100, n => 10 + 20 * n).flat_map(it => {
    var lines = List<Segment>()
    if along_x { lines.push(line(0, it, 2000, it)) }
    if along_y { lines.push(line(it, 0, it, 2000)) }
    lines
  })

  expect_area(2000, 2000, streams, 1, if along_x and along_y { 760_000.0 } else { 400_000.0 })
}

test "a stream of five thousand points has the area of the curve that it traces" {
  ring = List.filled_by(5001, n => {
    turn = 2.0 * pi * F64(n) / 5000.0
    (x, y) = (4000.0 + 3000.0 * turn.cos(), 4000.0 + 3000.0 * turn.sin())
    Point { x: x.round().to_int_clamped(0, 8000), y: y.round().to_int_clamped(0, 8000) }
  })

  // Rounding the points moves each bank by under a tenth of a foot.
  streams = List.filled_by(5000, n => Segment { from: ring[n], to: ring[n + 1] })
  expect_area(800, 800, streams, 25, 2.0 * pi * 300.0 * 50.2)
}

test "a buffer that only touches the plot, or has no width, isn't on it" {
  (stream, buffer_feet) = each(
    (line(-25, 0, -25, 100), 25),
    (line(0, 125, 100, 125), 25),
    (line(-15, -20, -90, -90), 25),
    (line(0, 0, 100, 100), 0),
  )
  expect ground_of(100, 100, [stream], buffer_feet)
    == Ground { outside_share: whole_share, has_buffer: false, has_outside: true }
}

test "the least corner of buffer is noticed, and so is the least corner outside one" {
  expect ground_of(2000, 2000, [line(-15, -19, -90, -90)], 25).has_buffer
  expect ground_of(60, 81, [line(0, 0, 0, 0)], 100).has_outside
  expect ground_of(2000, 101, [line(0, 0, 2000, 1)], 100).has_outside
}

test "buffers that only just cover the plot between them leave no ground outside" {
  (streams, buffer_feet): (List<Segment>, Int) = each(
    ([line(0, 0, 0, 0)], 100),
    ([line(0, 0, 0, 80), line(54, 0, 54, 80)], 27),
    ([line(0, 0, 60, 0), line(0, 66, 60, 66)], 33),
    ([line(0, 0, 0, 0), line(60, 0, 60, 0), line(0, 80, 0, 80), line(60, 80, 60, 80)], 50),
    ([line(-60, 0, 60, 160), line(0, -80, 120, 80)], 48),
  )
  expect not ground_of(60, 80, streams, buffer_feet).has_outside
}

// The model shares no code with the strips. It quarters a box until the distance from its middle to
// the nearest stream settles it, and returns the least and the most that can be outside.
fn model_area(
  streams: [Segment],
  reach: F64,
  x: F64,
  y: F64,
  half: F64,
  levels: Int,
) -> (F64, F64) {
  clearance = (streams.map(it => distance_to(it, x, y)).min() else F64.infinity()) - reach
  area = 4.0 * half * half
  if clearance > 1.415 * half { return (area, area) }
  if clearance < -1.415 * half { return (0.0, 0.0) }
  if levels == 0 { return (0.0, area) }

  var least = 0.0, most = 0.0
  for (east, north) in [(-0.5, -0.5), (-0.5, 0.5), (0.5, -0.5), (0.5, 0.5)] {
    part = model_area(streams, reach, x + east * half, y + north * half, half / 2.0, levels - 1)
    least += part.0
    most += part.1
  }

  (least, most)
}

fn distance_to(segment: Segment, x: F64, y: F64) -> F64 {
  (run_x, run_y) = (F64(segment.to.x - segment.from.x), F64(segment.to.y - segment.from.y))
  (east, north) = (x - F64(segment.from.x), y - F64(segment.from.y))
  way = ((east * run_x + north * run_y) / max(run_x * run_x + run_y * run_y, 1.0)).clamp(0.0, 1.0)
  (east - way * run_x).hypot(north - way * run_y)
}

type Nearby = Int where -600 <= it <= 600
type Reach = Int where 1 <= it <= 60
type Bends = List<(Nearby, Nearby, Nearby, Nearby)> where it.size <= 5

test "the area agrees with a plain model, for any streams" (bends: Bends, buffer_feet: Reach) {
  streams =
    bends.map(it => Segment { from: Point { x: it.0, y: it.1 }, to: Point { x: it.2, y: it.3 } })
  bounds = Rectangle { west: -500, south: -500, east: 500, north: 500 }
  ground = measure_ground(bounds.corners(), streams, buffer_feet * foot)
  (least, most) = model_area(streams, F64(buffer_feet * foot), 0.0, 0.0, 500.0, 12)
  expect least <= 100.0 * F64(ground.outside_share) <= most + 5000.0
  expect ground.has_outside or least == 0.0
  expect ground.has_buffer or most == 1_000_000.0
}

fn expect_share(corners: [Point], streams: [Segment], buffer_feet: Int, outside: F64) {
  share = F64(measure_ground(corners, streams, buffer_feet * foot).outside_share)
  expect 10_000.0 * outside <= share <= 10_000.0 * outside + 50.0
}

test "a buffer takes nothing for its part over a notch, or past a slanted side" {
  expect_share(ell(), [line(220, 0, 220, 198)], 55, 0.625 / 0.75)
  expect not measure_ground(ell(), [line(200, 130, 140, 190)], 25 * foot).has_buffer

  diamond = corners_at("100,0 200,100 100,200 0,100")
  expect_share(diamond, [line(0, 100, 200, 100)], 50, 0.25)
  expect_share(diamond, [line(100, 0, 100, 0)], 100, 1.0 - pi / 8.0)
  expect_share(diamond, [line(50, 50, 50, 50)], 40, 1.0 - pi / 25.0)
}

test "the tolerance is of the plot's true area, however thin the plot" {
  // This triangle has a two-hundredth of a square foot, and is widest at its northeast end.
  sliver = [
    Point { x: -20_000, y: -20_000 },
    Point { x: 20_000, y: 19_999 },
    Point { x: 19_999, y: 19_998 },
  ]
  expect_share(sliver, [line(1700, -2000, 1700, 2000)], 300, 0.85 * 0.85)
  expect_share(sliver, [line(-2000, -2000, 0, 0)], 1, 0.7497)

  // This one is all but level, and a thousand buffers each take 2 feet of it in every 4.
  level = [Point { x: -20_000, y: 0 }, Point { x: 20_000, y: 1 }, Point { x: 19_999, y: 1 }]
  expect_share(
    level,
    List.filled_by(1000, n => line(4 * n - 1998, -9, 4 * n - 1998, 9)),
    1,
    0.49999,
  )

  // A bank runs along the middle of this strip, which is a foot wide.
  strip = corners_at("0,0 1,0 1201,1600 1200,1600")
  expect_share(
    strip,
    [Segment { from: Point { x: -45, y: 0 }, to: Point { x: 11_955, y: 16_000 } }],
    4,
    0.5,
  )
}

test "a buffer that ends at a slanted side is all on the plot, or all off it" {
  turned = corners_at("0,0 300,400 260,430 -40,30")
  expect not measure_ground(turned, [line(-20, 15, 280, 415)], 25 * foot).has_outside
  expect measure_ground(turned, [line(-20, 15, 280, 415)], 24 * foot).has_outside
  expect not measure_ground(turned, [line(20, -15, 320, 385)], 25 * foot).has_buffer
  expect measure_ground(turned, [line(20, -15, 320, 385)], 26 * foot).has_buffer
}

// This model quarters triangles, so it shares nothing with the strips either. A triangle's area has
// a sign, so those that fan out from one corner add up to the plot.
fn model_within(
  streams: [Segment],
  reach: F64,
  a: Place,
  b: Place,
  c: Place,
  levels: Int,
) -> (F64, F64) {
  area = ((b.x - a.x) * (c.y - a.y) - (b.y - a.y) * (c.x - a.x)) / 2.0
  (x, y) = ((a.x + b.x + c.x) / 3.0, (a.y + b.y + c.y) / 3.0)
  radius = [a, b, c].map(it => (it.x - x).hypot(it.y - y)).max() else 0.0
  clearance = (streams.map(it => distance_to(it, x, y)).min() else F64.infinity()) - reach
  if clearance > radius { return (area, area) }
  if clearance < -radius or area == 0.0 { return (0.0, 0.0) }
  if levels == 0 { return (min(area, 0.0), max(area, 0.0)) }

  (ab, bc, ca) = (midway(a, b), midway(b, c), midway(c, a))
  parts = [(a, ab, ca), (ab, b, bc), (ca, bc, c), (ab, bc, ca)].map(
    it => model_within(streams, reach, it.0, it.1, it.2, levels - 1)
  )
  (parts.sum(it => it.0), parts.sum(it => it.1))
}

fn midway(a: Place, b: Place) -> Place { Place { x: (a.x + b.x) / 2.0, y: (a.y + b.y) / 2.0 } }

test "the area agrees with a plain model, for any boundary" (
  sketch: Sketch,
  bends: Bends,
  buffer_feet: Reach,
) {
  set_time_limit(120s)
  corners = (untangled(sketch, 80) else return).map(it => Point { x: it.x - 480, y: it.y - 480 })
  streams =
    bends.map(it => Segment { from: Point { x: it.0, y: it.1 }, to: Point { x: it.2, y: it.3 } })
  places = corners.map(it => Place { x: F64(it.x), y: F64(it.y) })
  parts = List.filled_by(
    places.size - 2,
    n => model_within(
      streams,
      F64(buffer_feet * foot),
      places[0],
      places[n + 1],
      places[n + 2],
      11,
    ),
  )

  // The areas are negative if the corners run clockwise.
  (low, high) = (parts.sum(it => it.0), parts.sum(it => it.1))
  is_clockwise = sides_of(corners).sum(it => (it.to.x - it.from.x) * (it.to.y + it.from.y)) > 0
  (least, most) = if is_clockwise { (-high, -low) } else { (low, high) }
  whole = F64(twice_area_within(corners)) / 2.0
  ground = measure_ground(corners, streams, buffer_feet * foot)
  expect least - 0.001 <= whole * F64(ground.outside_share) / 10_000.0 <= most + whole / 200.0
  expect ground.has_outside or least <= 0.001
  expect ground.has_buffer or most >= whole - 0.001
}
