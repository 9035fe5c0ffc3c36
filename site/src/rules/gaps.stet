// A gap is an open circle: its center is in the plot, and it touches none of the crowns that count.
// Cutting a tree opens such a circle if that tree's crown was the only one to touch it.
import ./geometry { Circle, Point, Rectangle, foot, square }
import ./plot { Plot, Tree }

part proofs/gaps

// Whether the tree's crown touches the circle.
pub spec fn touches(tree: Tree, circle: Circle) -> Bool {
  opaque

  (east, north) = (circle.center.x - tree.position.x, circle.center.y - tree.position.y)
  reach = tree.crown_radius + circle.radius
  east * east + north * north <= reach * reach
}

// Whether taking `tree` from among `others` leaves this circle as a gap.
pub spec fn is_gap(circle: Circle, plot: Plot, tree: Tree, others: [Tree]) -> Bool {
  plot.has(circle.center)
    and touches(tree, circle)
    and every other in others { not touches(other, circle) }
}

// Returns a gap that cutting `tree` would open, with a radius of `least` or more, if there's one.
// Where the plot bends inward, a wide gap needn't have a narrower one between it and the tree.
pub fn find_gap(plot: Plot, least: Size, tree: Tree, others: [Tree]) -> Circle? {
  claim if result is some(gap) { gap.radius >= least and is_gap(gap, plot, tree, others) }
  claim if result is none {
    every circle: Circle {
      not (circle.radius >= least and is_gap(circle, plot, tree, others))
    }
  }

  // A few close neighbors usually settle it, so more are taken in only while they leave a false
  // gap.
  var reach = Int(tree.crown_radius)
  loop {
    close = others.filter(other => other.crown_with(reach).has(tree.position))
    if close.any(other => overtops(other, tree)) { return none }
    gap = try find_gap_in(plot.bounds, plot, least, tree, close)
    if not others.any(other => other.crown_with(gap.radius).has(gap.center)) { return gap }
    reach *= 2
  }
}

// A plot has far too many points to try each. So this rules out a whole area at a time, and halves
// the area when it can't.
fn find_gap_in(area: Rectangle, plot: Plot, least: Size, tree: Tree, others: [Tree]) -> Circle? {
  claim if result is some(gap) {
    area.has(gap.center)
      and gap.radius == radius_to_reach(tree, gap.center, least)
      and is_gap(gap, plot, tree, others)
  }

  claim if result is none {
    every circle: Circle {
      not (area.has(circle.center)
        and circle.radius >= least
        and is_gap(circle, plot, tree, others))
    }
  }

  // If any circle around a point is a gap, so is the least that reaches the tree. So only those are
  // tried.
  (near, far) = radii_to_reach(tree, area, least)
  prove every circle: Circle {
    narrowed = Circle { ..circle, radius: radius_to_reach(tree, circle.center, least) }
    if circle.radius >= least and is_gap(circle, plot, tree, others) {
      is_gap(narrowed, plot, tree, others)
    }
  }

  if others.any(other => touches_all(other, area, near)) { return none }
  if others.any(other => screens(other, tree, area, near, far)) { return none }
  if plot.surely_misses(area) { return none }
  if area.width() == 0 and area.depth() == 0 {
    center = Point { x: area.west, y: area.south }
    return if plot.has(center) { Circle { center, radius: near } } else { none }
  }

  nearby = others.filter(other => touches_any(other, area, far))
  prove every circle: Circle {
    if area.has(circle.center)
        and 0 <= circle.radius <= far
        and is_gap(circle, plot, tree, nearby) {
      is_gap(circle, plot, tree, others)
    }
  }

  (first, second) = halves(area, tree.position)
  if find_gap_in(first, plot, least, tree, nearby) is some(gap) { return gap }
  find_gap_in(second, plot, least, tree, nearby)
}

// Returns the widest gap that cutting `tree` would open, to a whole foot across, or else one of
// `max_feet` or more.
pub fn widest_gap(plot: Plot, tree: Tree, others: [Tree], max_feet: Size) -> Circle? {
  // The gap is really there, and there's none of the next whole foot or more.
  claim if result is some(gap) { is_gap(gap, plot, tree, others) }
  claim every wider: Circle {
    feet = (result?.radius else 0) * 2 / foot
    if feet < max_feet and wider.radius >= (feet + 1) * foot / 2 {
      not is_gap(wider, plot, tree, others)
    }
  }

  var widest: Circle? = none
  var fits = 0, too_wide = max_feet + 1
  while too_wide - fits > 1 {
    invariant 0 <= fits < too_wide and (widest?.radius else 0) >= fits * foot / 2
    invariant too_wide > max_feet or every circle: Circle {
      not (circle.radius >= too_wide * foot / 2 and is_gap(circle, plot, tree, others))
    }

    feet = (fits + too_wide) / 2
    if find_gap(plot, feet * foot / 2, tree, others) is some(gap) {
      widest = gap
      fits = feet
    } else {
      too_wide = feet
    }
  }

  widest
}

// The least radius, of `least` or more, at which a circle around `center` touches the tree's crown.
fn radius_to_reach(tree: Tree, center: Point, least: Size) -> Size {
  claim result >= least
  claim every radius: Int {
    if radius >= least {
      touches(tree, Circle { center, radius }) == (radius >= result)
    }
  }

  if tree.crown_with(least).has(center) { return least }
  (center.distance_squared(tree.position) - 1).isqrt() + 1 - tree.crown_radius
}

// The smallest and the largest `radius_to_reach` of the area's points.
fn radii_to_reach(tree: Tree, area: Rectangle, least: Size) -> (Size, Size) {
  claim every center: Point {
    if area.has(center) { result.0 <= radius_to_reach(tree, center, least) <= result.1 }
  } by {
    if area.has(center) {
      farther_needs_wider(tree, nearest_in(area, tree.position), center, least)
      farther_needs_wider(tree, center, farthest_in(area, tree.position), least)
    }
  }

  (
    radius_to_reach(tree, nearest_in(area, tree.position), least),
    radius_to_reach(tree, farthest_in(area, tree.position), least),
  )
}

// Whether the other's crown has all of the tree's within it. If their edges meet, `screens` could
// only rule out the ground on that side a few points at a time.
fn overtops(other: Tree, tree: Tree) -> Bool {
  claim if result {
    every circle: Circle {
      if circle.radius >= 0 and touches(tree, circle) { touches(other, circle) }
    }
  }

  spare = other.crown_radius - tree.crown_radius
  if spare < 0 or tree.position.distance_squared(other.position) > square(spare) { return false }
  prove every circle: Circle {
    if circle.radius >= 0 and touches(tree, circle) { touches(other, circle) }
  } by {
    two_steps(
      circle.center.x - tree.position.x,
      circle.center.y - tree.position.y,
      tree.crown_radius + circle.radius,
      tree.position.x - other.position.x,
      tree.position.y - other.position.y,
      spare,
    )
  }

  true
}

// Whether the other's crown touches each circle that touches the tree's, of those that are centered
// in the area and have radii from `near` to `far`. This rules out a large area even if the two
// stand very close.
fn screens(other: Tree, tree: Tree, area: Rectangle, near: Size, far: Size) -> Bool {
  claim if result {
    every circle: Circle {
      if area.has(circle.center) and near <= circle.radius <= far and touches(tree, circle) {
        touches(other, circle)
      }
    }
  }

  // The two clearances differ by a linear function of the center and the radius, so it's enough to
  // try the extremes that favor the tree.
  center = Point {
    x: if tree.position.x < other.position.x { area.west } else { area.east },
    y: if tree.position.y < other.position.y { area.south } else { area.north },
  }

  radius = if tree.crown_radius < other.crown_radius { near } else { far }
  clearance(other, center, radius) <= clearance(tree, center, radius)
}

// This is above zero just when the tree's crown doesn't touch the circle.
fn clearance(tree: Tree, center: Point, radius: Size) -> Int {
  center.distance_squared(tree.position) - square(tree.crown_radius + radius)
}

// Whether the tree's crown touches any circle of this radius that's centered in the area.
fn touches_any(tree: Tree, area: Rectangle, radius: Size) -> Bool {
  claim result or every circle: Circle {
    not (area.has(circle.center) and 0 <= circle.radius <= radius and touches(tree, circle))
  }

  tree.crown_with(radius).has(nearest_in(area, tree.position))
}

fn touches_all(tree: Tree, area: Rectangle, radius: Size) -> Bool {
  claim if result {
    every circle: Circle {
      if area.has(circle.center) and circle.radius >= radius { touches(tree, circle) }
    }
  }

  tree.crown_with(radius).has(farthest_in(area, tree.position))
}

fn nearest_in(area: Rectangle, from: Point) -> Point {
  claim every point: Point {
    if area.has(point) {
      point.distance_squared(from) >= result.distance_squared(from)
    }
  }

  Point { x: from.x.clamp(area.west, area.east), y: from.y.clamp(area.south, area.north) }
}

fn farthest_in(area: Rectangle, from: Point) -> Point {
  claim every point: Point {
    if area.has(point) {
      point.distance_squared(from) <= result.distance_squared(from)
    }
  }

  Point {
    x: if from.x - area.west > area.east - from.x { area.west } else { area.east },
    y: if from.y - area.south > area.north - from.y { area.south } else { area.north },
  }
}

// The half that's nearer to `from` comes first, so that the gap that's found tends to be close by.
fn halves(area: Rectangle, from: Point) -> (Rectangle, Rectangle) {
  require area.width() > 0 or area.depth() > 0

  (first, second) = if area.width() >= area.depth() {
    middle = area.west + area.width() / 2
    (Rectangle { ..area, east: middle }, Rectangle { ..area, west: middle + 1 })
  } else {
    middle = area.south + area.depth() / 2
    (Rectangle { ..area, north: middle }, Rectangle { ..area, south: middle + 1 })
  }

  if first.has(nearest_in(area, from)) { (first, second) } else { (second, first) }
}
