// Which sides of a tree the wind can get at, and how likely it is to be blown down.
import ./geometry { foot, square }
import ./plot { Tree }
import ./stand { Stand }

// Each direction is in thousandths.
pub table Side | east: Int | north: Int {
  n            | 0         | 1000
  ne           | 707       | 707
  e            | 1000      | 0
  se           | 707       | -707
  s            | 0         | -1000
  sw           | -707      | -707
  w            | -1000     | 0
  nw           | -707      | 707
}

pub table WindRisk | label: Str {
  low              | "Low"
  moderate         | "Moderate"
  high             | "High"
}

// Each side has a circle of this radius just outside the crown, where a neighbor can shelter it.
const shelter_radius = 7 * foot

// Whether the neighbor is near enough to shelter some side, and at least three quarters as tall.
pub fn can_shelter(neighbor: Tree, tree: Tree) -> Bool {
  4 * neighbor.height >= 3 * tree.height
    and neighbor.crown_with(tree.crown_radius + 2 * shelter_radius).has(tree.position)
}

fn is_on_side(neighbor: Tree, tree: Tree, side: Side) -> Bool {
  distance = tree.crown_radius + shelter_radius
  x = tree.position.x + distance * side.east / 1000
  y = tree.position.y + distance * side.north / 1000
  square(x - neighbor.position.x) + square(y - neighbor.position.y)
    <= square(neighbor.crown_radius + shelter_radius)
}

// `without` names a tree to leave out, as if it were cut.
pub fn open_sides(stand: Stand, index: Int, without: Int? = none) -> List<Side> {
  tree = stand.plot.trees[index]
  var open: List<Side> = Side.all
  for other, neighbor in stand.plot.trees {
    if other == index or without == other or not can_shelter(neighbor, tree) { continue }
    if not stand.is_cut(other) { open.retain(side => not is_on_side(neighbor, tree, side)) }
  }

  open
}

// Foresters count a stem as unstable once it's 80 times as tall as it's thick.
pub fn is_slender(tree: Tree) -> Bool { tree.height * 12 >= tree.diameter * 80 }

table risk_for(is_slender_stem: Bool, sides_open: Int) -> WindRisk {
  true  | 0..=1 => :low
  true  | 2..=3 => :moderate
  false | 0..=3 => :low
  false | 4..=6 => :moderate
  _     | _     => :high
}

pub fn wind_risk(tree: Tree, sides_open: Int) -> WindRisk { risk_for(is_slender(tree), sides_open) }
