// Works out a plot's outline from the stakes that a file's corner rows give, and the other way
// round.
import ./boundary { are_in_line, sides_that_meet }
import ./geometry { Coordinate, Point, Rectangle, box_around, foot }
import ./plot { Outline, Tree }

pub const max_corners = 200

// `line` is the line of the file that it's on.
pub data Stake { position: Point, line: Int }

pub data BadBoundary { why: Text }

const no_area = "The corners enclose no area. "
  + "Give three or more in order round the boundary, or two opposite corners of a rectangle."

// A plot with no stakes reaches a little past its trees.
pub fn outline_around(trees: [Tree]) -> Outline {
  :estimated(box_around(trees.map(tree => tree.position), margin: 5 * foot))
}

pub fn outline_from(stakes: [Stake]) -> Outline {
  if rectangle_from(stakes.map(it => it.position)) is some(bounds) { return :rectangle(bounds) }

  kept = without_repeats(stakes)
  corners = kept.map(it => it.position)
  if corners.size > max_corners {
    fail BadBoundary {
      why: "It has {corners.size.with_commas()} corners, and a boundary can have {max_corners}.",
    }
  }

  if are_in_line(corners) { fail BadBoundary { why: no_area } }
  if sides_that_meet(corners) is some((first, second)) {
    sides = "{side_name(kept, first)} meets {side_name(kept, second)}"
    fail BadBoundary { why: "The boundary crosses or touches itself: {sides}." }
  }

  :polygon(corners)
}

// Where to put stakes so that they give this outline again. An estimate has none, since the same
// trees give the same estimate.
pub fn places_to_stake(outline: Outline) -> List<Point> {
  match outline {
    :estimated(_) => []
    :rectangle(bounds) => [
      Point { x: bounds.west, y: bounds.south },
      Point { x: bounds.east, y: bounds.north },
    ]
    :polygon(corners) => corners
  }
}

fn without_repeats(stakes: [Stake]) -> List<Stake> {
  var kept = List<Stake>()
  for stake in stakes {
    if kept.last()?.position != stake.position { kept.push(stake) }
  }

  if kept.size > 1 and kept[kept.size - 1].position == kept[0].position { _ = kept.pop() }
  kept
}

fn side_name(stakes: [Stake], at: Int) -> Text {
  "the side from line {stakes[at].line} to line {stakes[(at + 1) % stakes.size].line}"
}

// These are the only corners whose order doesn't matter.
fn rectangle_from(stakes: [Point]) -> Rectangle? {
  require not stakes.is_empty()
  claim every bounds: Rectangle { (result == bounds) == stake_out(stakes, bounds) }

  around = box_around(stakes)
  if around.west == around.east or around.south == around.north { return none }
  (southwest, southeast) =
    (Point { x: around.west, y: around.south }, Point { x: around.east, y: around.south })
  (northwest, northeast) =
    (Point { x: around.west, y: around.north }, Point { x: around.east, y: around.north })
  is_diagonal = stakes.all(it => it == southwest or it == northeast)
    or stakes.all(it => it == northwest or it == southeast)
  is_outline = [southwest, southeast, northwest, northeast].all(it => stakes.has(it))
    and not stakes.any(
      it => around.west < it.x < around.east and around.south < it.y < around.north
    )
  if is_diagonal or is_outline { around } else { none }
}

// Whether the stakes are at just two opposite corners, or at all four with any others on the sides.
spec fn stake_out(stakes: [Point], bounds: Rectangle) -> Bool {
  Rectangle { west, south, east, north } = bounds
  are_all_round = is_staked(stakes, west, south)
    and is_staked(stakes, east, south)
    and is_staked(stakes, west, north)
    and is_staked(stakes, east, north)
    and every it in stakes {
      bounds.has(it) and (it.x == west or it.x == east or it.y == south or it.y == north)
    }

  are_opposite = are_just(stakes, Point { x: west, y: south }, Point { x: east, y: north })
    or are_just(stakes, Point { x: west, y: north }, Point { x: east, y: south })
  west < east and south < north and (are_all_round or are_opposite)
}

spec fn is_staked(stakes: [Point], x: Coordinate, y: Coordinate) -> Bool {
  stakes.has(Point { x, y })
}

spec fn are_just(stakes: [Point], one: Point, other: Point) -> Bool {
  stakes.has(one) and stakes.has(other) and every it in stakes { it == one or it == other }
}
