// How much of a plot's ground is outside its stream buffers.
//
// The plot is cut into strips that run from west to east, between two sides of its boundary. Each
// segment's buffer is convex, so what it covers along both edges of a strip, it covers all the way
// between. Only that is counted as buffer, and a strip is halved until the buffers can't be
// covering much more of it.
//
// A strip's sides may slant, so each edge is stretched to one width, and compared with the other
// from its own west end. That way a thin plot is measured as finely as a broad one.
import ./boundary { sides_of, twice_area_within }
import ./geometry { Point, Segment }

// A share of the plot's area is in ten-thousandths.
pub const whole_share = 10_000

pub type Share = Int where 1 <= it <= whole_share

// `outside_share` is never too small, and is too large by less than half a percent of the plot. So
// it can't tell whether there's any buffer, or any ground outside, and those have their own fields.
pub data Ground { outside_share: Share, has_buffer: Bool, has_outside: Bool }

// A strip may be in doubt for this much of its width.
const doubt_allowed = 0.004

// These are in tenths of a foot. A bank that runs along a strip leaves it in doubt however thin it
// is, so there has to be a thinnest. Ground outside the buffers is looked for down to
// `finest_search`.
const thinnest_strip = 0.0001
const finest_search = 0.5

// A bank can lie right on a slanted side, and this much of a reach or a width is only rounding.
const rounding = 0.000_000_001

pub fn measure_ground(corners: [Point], streams: [Segment], reach: Int) -> Ground {
  var outside = Outside {}, has_buffer = false
  for strip in strips_within(corners) {
    buffers = streams
      .filter(segment => reach > 0 and strip.is_reached_from(segment, F64(reach)))
      .map(segment => buffer_along(segment, F64(reach)))
    if not buffers.is_empty() { has_buffer = true }
    outside.add(strip, buffers, [])
  }

  share = (2.0 * outside.area * F64(whole_share) / F64(twice_area_within(corners))).ceil()
  Ground {
    outside_share: share.to_int_clamped(1, whole_share),
    has_buffer,
    has_outside: outside.is_found,
  }
}

type Edge { y: F64, west: F64, width: F64 }

// `across` is the span that each edge is stretched to.
type Strip { across: Span, south: Edge, north: Edge }

// Each strip is as deep as it can be, while the same two sides face each other across it.
fn strips_within(corners: [Point]) -> List<Strip> {
  sides = sides_of(corners)
  levels = corners.map(corner => F64(corner.y)).sorted()
  var faced = Map<(Int, Int), (F64, F64)>()
  for at in 1..levels.size {
    (south, north) = (levels[at - 1], levels[at])
    if south == north { continue }
    middle = (south + north) / 2.0
    from_west = List
      .filled_by(sides.size, index => Int(index))
      .filter(it => (F64(sides[it].from.y) < middle) != (F64(sides[it].to.y) < middle))
      .sorted_by(it => x_at(sides[it], middle))
    for pair in from_west.chunks(2) {
      edit depth = faced.get_or_insert((pair[0], pair[1]), (south, north))
      depth.1 = north
    }
  }

  faced.map((pair, depth) => strip_between(sides[pair.0], sides[pair.1], depth.0, depth.1))
}

fn strip_between(west: Segment, east: Segment, south_y: F64, north_y: F64) -> Strip {
  (south, north) = (edge_between(west, east, south_y), edge_between(west, east, north_y))
  Strip { across: Span { west: 0.0, east: max(south.width, north.width) }, south, north }
}

fn edge_between(west: Segment, east: Segment, y: F64) -> Edge {
  Edge { y, west: x_at(west, y), width: x_at(east, y) - x_at(west, y) }
}

fn x_at(side: Segment, y: F64) -> F64 {
  F64(side.from.x)
    + F64(side.to.x - side.from.x) * (y - F64(side.from.y)) / F64(side.to.y - side.from.y)
}

fn Strip.depth(self) -> F64 { @north.y - @south.y }

fn Strip.is_reached_from(self, stream: Segment, reach: F64) -> Bool {
  not buffer_along(stream, reach * (1.0 - rounding)).widest_in(self).is_empty()
}

fn Strip.is_real(self, length: F64) -> Bool { length > rounding * @across.length() }

// The farthest that either side runs, along x or along y.
fn Strip.run(self) -> F64 {
  west_run = @north.west - @south.west
  max(@depth(), max(west_run.abs(), (west_run + @north.width - @south.width).abs()))
}

// The edge that's this far from the south one to the north one.
fn Strip.edge_at(self, way: F64) -> Edge {
  Edge {
    y: @south.y + way * @depth(),
    west: @south.west + way * (@north.west - @south.west),
    width: @south.width + way * (@north.width - @south.width),
  }
}

// The most area that can be outside the buffers so far, and whether any of it surely is.
type Outside { area: F64 = 0.0, is_found: Bool = false }

// `known` is what's already been found to be covered, by buffers that may no longer be listed.
fn Outside.add(edit self, strip: Strip, buffers: [Buffer], known: [Span]) {
  covered = merged(buffers.map(buffer => buffer.narrowest_in(strip)) + known)
  widest = buffers.map(buffer => buffer.widest_in(strip))
  most = length_left(strip.across, covered)
  least = length_left(strip.across, merged(widest + known))
  if strip.is_real(least) { @is_found = true }

  is_close = most - least <= doubt_allowed * strip.across.length()
  is_searched = @is_found or not strip.is_real(most) or strip.run() <= finest_search
  middle = strip.edge_at(0.5)
  if (is_close and is_searched) or strip.run() <= thinnest_strip {
    @area += most * (middle.width / strip.across.length()) * strip.depth()
    return
  }

  // Most of a long stream's segments add nothing to what their neighbors cover.
  var undecided = List<Buffer>()
  for at, buffer in buffers {
    if not widest[at].is_empty() and not is_inside(widest[at], covered) { undecided.push(buffer) }
  }

  for half in [Strip { ..strip, north: middle }, Strip { ..strip, south: middle }] {
    @add(half, undecided.filter(buffer => buffer.is_level_with(half)), covered)
  }
}

type Span { west: F64, east: F64 }

const no_span = Span { west: F64.infinity(), east: -F64.infinity() }

fn Span.length(self) -> F64 { @east - @west }
fn Span.is_empty(self) -> Bool { @west >= @east }

fn Span.joined(self, other: Span) -> Span {
  Span { west: min(@west, other.west), east: max(@east, other.east) }
}

fn Span.within(self, other: Span) -> Span {
  Span { west: max(@west, other.west), east: min(@east, other.east) }
}

// Joins the spans that meet into runs, from west to east.
fn merged(spans: [Span]) -> List<Span> {
  var runs = List<Span>()
  for span in spans.filter(it => not it.is_empty()).sorted_by(it => it.west) {
    if runs.last() is some(last) and span.west <= last.east {
      runs[runs.size - 1] = last.joined(span)
    } else {
      runs.push(span)
    }
  }

  runs
}

fn is_inside(span: Span, runs: [Span]) -> Bool {
  run = runs.get(runs.partition_point(it => it.east < span.east)) else return false
  run.west <= span.west
}

fn length_left(whole: Span, runs: [Span]) -> F64 { whole.length() - runs.sum(run => run.length()) }

type Place { x: F64, y: F64 }

// One segment's buffer is a circle at each end, and two straight sides that are `aside` from it.
type Buffer { from: Place, to: Place, reach: F64, aside: Place }

fn buffer_along(segment: Segment, reach: F64) -> Buffer {
  from = Place { x: F64(segment.from.x), y: F64(segment.from.y) }
  to = Place { x: F64(segment.to.x), y: F64(segment.to.y) }
  length = F64(segment.from.distance_squared(segment.to)).sqrt()
  aside = if length == 0.0 {
    Place { x: 0.0, y: 0.0 }
  } else {
    Place { x: reach * (from.y - to.y) / length, y: reach * (to.x - from.x) / length }
  }

  Buffer { from, to, reach, aside }
}

fn Buffer.is_level_with(self, strip: Strip) -> Bool {
  min(@from.y, @to.y) - @reach < strip.north.y and max(@from.y, @to.y) + @reach > strip.south.y
}

// What it covers from the strip's south edge right to its north edge.
fn Buffer.narrowest_in(self, strip: Strip) -> Span {
  @span_on(strip.south, strip).within(@span_on(strip.north, strip)).within(strip.across)
}

// It covers nothing of the strip to the west or east of this.
fn Buffer.widest_in(self, strip: Strip) -> Span {
  if not @is_level_with(strip) { return no_span }

  // It reaches farthest at the strip's edges, or at the circle around one of its ends.
  @span_on(strip.south, strip)
    .joined(@span_on(strip.north, strip))
    .joined(@widest_around(@from, strip))
    .joined(@widest_around(@to, strip))
    .within(strip.across)
}

// The lines that stretching keeps straight fan out from the apex, where the strip's sides would
// meet. So a circle reaches farthest where two of those graze it.
fn Buffer.widest_around(self, center: Place, strip: Strip) -> Span {
  // These lead from the apex to the center, times `spread`, so they serve for parallel sides too.
  spread = (strip.north.width - strip.south.width) / strip.depth()
  slant = (strip.north.west - strip.south.west) / strip.depth()
  north = strip.south.width + spread * (center.y - strip.south.y)
  east = spread * (center.x - strip.south.west) + slant * strip.south.width
  distance_squared = north * north + east * east
  tangent_squared = distance_squared - @reach * @reach * spread * spread
  if tangent_squared <= 0.0 { return no_span }

  var widest = no_span
  for aside in [-east * tangent_squared.sqrt(), east * tangent_squared.sqrt()] {
    y = center.y + @reach * (aside - @reach * spread * north) / distance_squared
    if strip.south.y < y < strip.north.y {
      widest = widest.joined(@span_on(strip.edge_at((y - strip.south.y) / strip.depth()), strip))
    }
  }

  widest
}

// What it covers of the edge's line, once that's stretched.
fn Buffer.span_on(self, edge: Edge, strip: Strip) -> Span {
  span = @span_at(edge.y)

  // At the tip of a triangle, this is infinite.
  stretch = strip.across.length() / edge.width
  Span {
    west: if span.west == edge.west { 0.0 } else { (span.west - edge.west) * stretch },
    east: if span.east == edge.west { 0.0 } else { (span.east - edge.west) * stretch },
  }
}

fn Buffer.span_at(self, y: F64) -> Span {
  @chord_at(y, @from).joined(@chord_at(y, @to)).joined(@side_at(y, 1.0)).joined(@side_at(y, -1.0))
}

fn Buffer.chord_at(self, y: F64, center: Place) -> Span {
  half_squared = @reach * @reach - (y - center.y) * (y - center.y)
  if half_squared < 0.0 { return no_span }
  Span { west: center.x - half_squared.sqrt(), east: center.x + half_squared.sqrt() }
}

// Where the left or the right side crosses this y.
fn Buffer.side_at(self, y: F64, side: F64) -> Span {
  if @from.y == @to.y { return no_span }
  way = (y - @from.y - side * @aside.y) / (@to.y - @from.y)
  if not (0.0 <= way <= 1.0) { return no_span }
  x = @from.x + side * @aside.x + way * (@to.x - @from.x)
  Span { west: x, east: x }
}
