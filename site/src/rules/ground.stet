// How much of a plot's ground is outside its stream buffers.
//
// The plot is cut into strips that run from west to east. Each segment's buffer is convex, so what
// it covers along both edges of a strip, it covers all the way between. Only that is counted as
// buffer, and a strip is halved until the buffers can't be covering much more of it.
import ./geometry { Rectangle, Segment }

// A share of the plot's area is in ten-thousandths.
pub const whole_share = 10_000

pub type Share = Int where 1 <= it <= whole_share

// `outside_share` is never too small, and is too large by less than half a percent of the plot. So
// it can't tell whether there's any buffer, or any ground outside, and those have their own fields.
pub data Ground { outside_share: Share, has_buffer: Bool, has_outside: Bool }

// A strip may be in doubt for this much of its width.
const doubt_allowed = 0.004

// These are in tenths of a foot. A bank that runs along a strip leaves it in doubt however thin it
// is, so there has to be a thinnest. Ground outside the buffers is looked for down to
// `finest_search`.
const thinnest_strip = 0.0001
const finest_search = 0.5

pub fn measure_ground(bounds: Rectangle, streams: [Segment], reach: Int) -> Ground {
  plot = Strip {
    across: Span { west: F64(bounds.west), east: F64(bounds.east) },
    south: F64(bounds.south),
    north: F64(bounds.north),
  }

  buffers = streams
    .map(segment => buffer_along(segment, F64(reach)))
    .filter(buffer => reach > 0 and not buffer.widest_in(plot).is_empty())
  var outside = Outside {}
  outside.add(plot, buffers, [])
  share = (outside.area * F64(whole_share) / F64(bounds.area())).ceil()
  Ground {
    outside_share: share.to_int_clamped(1, whole_share),
    has_buffer: not buffers.is_empty(),
    has_outside: outside.is_found,
  }
}

type Strip { across: Span, south: F64, north: F64 }

// The most area that can be outside the buffers so far, and whether any of it surely is.
type Outside { area: F64 = 0.0, is_found: Bool = false }

// `known` is what's already been found to be covered, by buffers that may no longer be listed.
fn Outside.add(edit self, strip: Strip, buffers: [Buffer], known: [Span]) {
  covered = merged(buffers.map(buffer => buffer.narrowest_in(strip)) + known)
  widest = buffers.map(buffer => buffer.widest_in(strip))
  most = length_left(strip.across, covered)
  least = length_left(strip.across, merged(widest + known))
  if least > 0.0 { @is_found = true }

  depth = strip.north - strip.south
  is_close = most - least <= doubt_allowed * strip.across.length()
  is_searched = @is_found or most == 0.0 or depth <= finest_search
  if (is_close and is_searched) or depth <= thinnest_strip {
    @area += most * depth
    return
  }

  // Most of a long stream's segments add nothing to what their neighbors cover.
  var undecided = List<Buffer>()
  for at, buffer in buffers {
    if not is_inside(widest[at], covered) { undecided.push(buffer) }
  }

  middle = strip.south + depth / 2.0
  for half in [Strip { ..strip, north: middle }, Strip { ..strip, south: middle }] {
    @add(half, undecided.filter(buffer => buffer.is_level_with(half)), covered)
  }
}

type Span { west: F64, east: F64 }

const no_span = Span { west: F64.infinity(), east: -F64.infinity() }

fn Span.length(self) -> F64 { @east - @west }
fn Span.is_empty(self) -> Bool { @west >= @east }

fn Span.joined(self, other: Span) -> Span {
  Span { west: min(@west, other.west), east: max(@east, other.east) }
}

fn Span.within(self, other: Span) -> Span {
  Span { west: max(@west, other.west), east: min(@east, other.east) }
}

// Joins the spans that meet into runs, from west to east.
fn merged(spans: [Span]) -> List<Span> {
  var runs = List<Span>()
  for span in spans.filter(it => not it.is_empty()).sorted_by(it => it.west) {
    if runs.last() is some(last) and span.west <= last.east {
      runs[runs.size - 1] = last.joined(span)
    } else {
      runs.push(span)
    }
  }

  runs
}

fn is_inside(span: Span, runs: [Span]) -> Bool {
  run = runs.get(runs.partition_point(it => it.east < span.east)) else return false
  run.west <= span.west
}

fn length_left(whole: Span, runs: [Span]) -> F64 { whole.length() - runs.sum(run => run.length()) }

type Place { x: F64, y: F64 }

// One segment's buffer is a circle at each end, and two straight sides that are `aside` from it.
type Buffer { from: Place, to: Place, reach: F64, aside: Place }

fn buffer_along(segment: Segment, reach: F64) -> Buffer {
  from = Place { x: F64(segment.from.x), y: F64(segment.from.y) }
  to = Place { x: F64(segment.to.x), y: F64(segment.to.y) }
  length = F64(segment.from.distance_squared(segment.to)).sqrt()
  aside = if length == 0.0 {
    Place { x: 0.0, y: 0.0 }
  } else {
    Place { x: reach * (from.y - to.y) / length, y: reach * (to.x - from.x) / length }
  }

  Buffer { from, to, reach, aside }
}

fn Buffer.is_level_with(self, strip: Strip) -> Bool {
  min(@from.y, @to.y) - @reach < strip.north and max(@from.y, @to.y) + @reach > strip.south
}

// What it covers from the strip's south edge right to its north edge.
fn Buffer.narrowest_in(self, strip: Strip) -> Span {
  @span_at(strip.south).within(@span_at(strip.north)).within(strip.across)
}

// It covers nothing of the strip to the west or east of this.
fn Buffer.widest_in(self, strip: Strip) -> Span {
  if not @is_level_with(strip) { return no_span }

  // It reaches farthest level with its ends, or as near to that as the strip goes.
  @span_at(@from.y.clamp(strip.south, strip.north))
    .joined(@span_at(@to.y.clamp(strip.south, strip.north)))
    .within(strip.across)
}

fn Buffer.span_at(self, y: F64) -> Span {
  @chord_at(y, @from).joined(@chord_at(y, @to)).joined(@side_at(y, 1.0)).joined(@side_at(y, -1.0))
}

fn Buffer.chord_at(self, y: F64, center: Place) -> Span {
  half_squared = @reach * @reach - (y - center.y) * (y - center.y)
  if half_squared < 0.0 { return no_span }
  Span { west: center.x - half_squared.sqrt(), east: center.x + half_squared.sqrt() }
}

// Where the left or the right side crosses this y.
fn Buffer.side_at(self, y: F64, side: F64) -> Span {
  if @from.y == @to.y { return no_span }
  way = (y - @from.y - side * @aside.y) / (@to.y - @from.y)
  if not (0.0 <= way <= 1.0) { return no_span }
  x = @from.x + side * @aside.x + way * (@to.x - @from.x)
  Span { west: x, east: x }
}
