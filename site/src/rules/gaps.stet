// A gap is an open circle: its center is in the plot, and it touches none of the crowns that count.
// Cutting a tree opens such a circle if that tree's crown was the only one to touch it.
import ./boundary { is_beyond }
import ./geometry { Circle, Point, Rectangle, foot, square }
import ./plot { Plot, Tree }

// Whether the tree's crown touches the circle.
pub spec fn touches(tree: Tree, circle: Circle) -> Bool {
  (east, north) = (circle.center.x - tree.position.x, circle.center.y - tree.position.y)
  reach = tree.crown_radius + circle.radius
  east * east + north * north <= reach * reach
}

// Whether taking `tree` from among `others` leaves a gap of this radius around `center`.
pub spec fn is_gap_at(center: Point, radius: Int, tree: Tree, others: [Tree]) -> Bool {
  tree.crown_with(radius).has(center)
    and every other in others { not other.crown_with(radius).has(center) }
}

// Returns the center of a gap of this radius that cutting `tree` would open, if there's one.
pub fn find_gap(plot: Plot, radius: Size, tree: Tree, others: [Tree]) -> Point? {
  claim if result is some(center) { plot.has(center) and is_gap_at(center, radius, tree, others) }
  claim if result is none {
    every center: Point {
      not (plot.has(center) and is_gap_at(center, radius, tree, others))
    }
  }

  find_gap_in(plot.bounds, plot, radius, tree, others)
}

// A crown covers far too many points to try each. So this rules out a whole area at a time, and
// halves the area when it can't.
fn find_gap_in(area: Rectangle, plot: Plot, radius: Size, tree: Tree, others: [Tree]) -> Point? {
  claim if result is some(center) {
    area.has(center) and plot.has(center) and is_gap_at(center, radius, tree, others)
  }

  claim if result is none {
    every center: Point {
      not (area.has(center) and plot.has(center) and is_gap_at(center, radius, tree, others))
    }
  }

  if not overlaps(tree.crown_with(radius), area) { return none }
  nearby = others.filter(other => overlaps(other.crown_with(radius), area))
  if nearby.any(other => covers(other.crown_with(radius), area)) { return none }
  if is_off_plot(area, plot) { return none }
  if area.width() == 0 and area.depth() == 0 {
    center = Point { x: area.west, y: area.south }
    prove every other in nearby { not other.crown_with(radius).has(center) }
    return if plot.has(center) { center } else { none }
  }

  (first, second) = halves(area)
  if find_gap_in(first, plot, radius, tree, nearby) is some(center) { return center }
  find_gap_in(second, plot, radius, tree, nearby)
}

// Returns the widest gap that cutting `tree` would open, in whole feet across, up to `max_feet`.
pub fn widest_gap(plot: Plot, tree: Tree, others: [Tree], max_feet: Size) -> Circle? {
  // The gap is really there, and there's none of the next whole foot or more.
  claim if result is some(gap) {
    plot.has(gap.center) and is_gap_at(gap.center, gap.radius, tree, others)
  }

  claim every wider: Circle {
    feet = (result?.radius else 0) * 2 / foot
    if feet < max_feet and wider.radius >= (feet + 1) * foot / 2 and plot.has(wider.center) {
      not is_gap_at(wider.center, wider.radius, tree, others)
    }
  }

  var widest: Circle? = none
  var fits = 0, too_wide = max_feet + 1
  while too_wide - fits > 1 {
    invariant 0 <= fits < too_wide and (widest?.radius else 0) == fits * foot / 2
    invariant too_wide > max_feet or every center: Point {
      not (plot.has(center) and is_gap_at(center, too_wide * foot / 2, tree, others))
    }

    feet = (fits + too_wide) / 2
    radius = feet * foot / 2
    if find_gap(plot, radius, tree, others) is some(center) {
      widest = Circle { center, radius }
      fits = feet
    } else {
      too_wide = feet
    }
  }

  widest
}

fn is_off_plot(area: Rectangle, plot: Plot) -> Bool {
  claim if result {
    every point: Point { not (area.has(point) and plot.has(point)) }
  }

  not plot.corners.is_empty() and is_beyond(area, plot.corners)
}

fn overlaps(circle: Circle, area: Rectangle) -> Bool {
  claim result or every point: Point { not (area.has(point) and circle.has(point)) }

  circle.has(Point {
    x: circle.center.x.clamp(area.west, area.east),
    y: circle.center.y.clamp(area.south, area.north),
  })
}

fn covers(circle: Circle, area: Rectangle) -> Bool {
  claim if result {
    every point: Point {
      if area.has(point) { circle.has(point) }
    }
  }

  farthest_x = max(circle.center.x - area.west, area.east - circle.center.x)
  farthest_y = max(circle.center.y - area.south, area.north - circle.center.y)
  prove every point: Point {
    if area.has(point) {
      point.distance_squared(circle.center) <= square(farthest_x) + square(farthest_y)
    }
  } by {
    // No point of the area is farther off than its farthest edge, to the east or west.
    squares_grow(point.x - circle.center.x, farthest_x)

    // The same goes for north and south.
    squares_grow(point.y - circle.center.y, farthest_y)
  }

  square(farthest_x) + square(farthest_y) <= square(circle.radius)
}

proof fn squares_grow(small: Int, large: Int) {
  claim if -large <= small <= large { small * small <= large * large }
}

fn halves(area: Rectangle) -> (Rectangle, Rectangle) {
  require area.width() > 0 or area.depth() > 0

  if area.width() >= area.depth() {
    middle = area.west + area.width() / 2
    (Rectangle { ..area, east: middle }, Rectangle { ..area, west: middle + 1 })
  } else {
    middle = area.south + area.depth() / 2
    (Rectangle { ..area, north: middle }, Rectangle { ..area, south: middle + 1 })
  }
}
