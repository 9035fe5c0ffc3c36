// What the forester measured, and the limits that she chose.
import json { Json }
import ./boundary { encloses, is_beyond, sides_of, twice_area_within }
import ./geometry { Circle, Fraction, Point, Rectangle, Segment, box_around, foot }
import ./range { Range }

pub table Quality | label: Str {
  good            | "Good"
  fair            | "Fair"
  poor            | "Poor"
}

pub Quality is Json

// A stem's diameter at breast height is in tenths of an inch.
pub const inch = 10

pub const diameters = Range { least: 1, most: 120 }
pub const heights = Range { least: 5, most: 350 }
pub const crown_radii = Range { least: 1, most: 75 }

pub type Diameter = Int where diameters.least * inch <= it <= diameters.most * inch
pub type Height = Int where heights.least * foot <= it <= heights.most * foot
pub type CrownRadius = Int where crown_radii.least * foot <= it <= crown_radii.most * foot

pub data Tree {
  tag: Text,
  species: Text,
  position: Point,
  diameter: Diameter,
  height: Height,
  crown_radius: CrownRadius,
  quality: Quality,
  is_habitat: Bool,
}

pub Tree is Json

// All that can be corrected of a tree.
pub data Correction {
  diameter: Diameter,
  height: Height,
  crown_radius: CrownRadius,
  quality: Quality,
  is_habitat: Bool,
}

// The shape of a plot. One whose file had no corners is estimated from where its trees stand.
pub type Outline = estimated(Rectangle) | rectangle(Rectangle) | polygon(List<Point>)

pub type Corners = List<Point> where it.is_empty() or twice_area_within(it) > 0

// The rules know a tree by its index in `trees`. `bounds` is the box around the plot.
//
// These fields are what browsers have stored, so the Outline is spread over three of them, and
// `corners` is empty if the plot fills `bounds`. Only this module reads `corners`.
pub data Plot {
  name: Text,
  bounds: Rectangle,
  trees: List<Tree>,
  streams: List<Segment>,
  is_estimated: Bool = false,
  corners: Corners = [],
} where bounds.west < bounds.east and bounds.south < bounds.north

pub Plot is Json

// Where a stem stands. One that's on the line belongs to both owners, and one whose center is over
// it to the adjoining owner alone.
pub type Footing = inside | on_line | over_line

pub const widest_gap_limit = 200

pub const densities = Range { least: 0, most: 300 }
pub const gap_widths = Range { least: 5, most: widest_gap_limit }
pub const buffer_widths = Range { least: 0, most: 300 }
pub const canopy_diameters = Range { least: 1, most: 12 }

// Density is basal area, in square feet to the acre.
pub type MinDensity = Int where densities.least <= it <= densities.most
pub type GapFeet = Int where gap_widths.least <= it <= gap_widths.most
pub type BufferFeet = Int where buffer_widths.least <= it <= buffer_widths.most
pub type CanopyInches = Int where canopy_diameters.least <= it <= canopy_diameters.most

pub data Limits {
  min_density: MinDensity = 80,
  max_gap_feet: GapFeet = 30,
  buffer_feet: BufferFeet = 25,
  min_canopy_inches: CanopyInches = 5,
}

pub Limits is Json

pub fn Tree.corrected(self, correction: Correction) -> Tree {
  Correction { diameter, height, crown_radius, quality, is_habitat } = correction
  Tree { ..self, diameter, height, crown_radius, quality, is_habitat }
}

// The ground that's under the crown, or within `margin` of its edge.
pub fn Tree.crown_with(self, margin: Int) -> Circle {
  Circle { center: @position, radius: @crown_radius + margin }
}

pub fn Plot.new(
  take name: Text,
  outline: Outline,
  take trees: List<Tree>,
  take streams: List<Segment>,
) -> Plot {
  match outline {
    :estimated(bounds) => Plot { name, bounds, trees, streams, is_estimated: true }
    :rectangle(bounds) => Plot { name, bounds, trees, streams }
    :polygon(corners) => Plot { name, bounds: box_around(corners), trees, streams, corners }
  }
}

pub fn Plot.outline(self) -> Outline {
  if @is_estimated { return :estimated(@bounds) }
  if @corners.is_empty() { :rectangle(@bounds) } else { :polygon(@corners) }
}

pub fn Plot.boundary(self) -> List<Point> {
  if @corners.is_empty() { @bounds.corners() } else { @corners }
}

pub fn Plot.twice_area(self) -> Int {
  if @corners.is_empty() { 2 * @bounds.area() } else { twice_area_within(@corners) }
}

// Whether the point is inside the boundary or on it.
pub fn Plot.has(self, point: Point) -> Bool {
  @bounds.has(point) and (@corners.is_empty() or encloses(@corners, point))
}

// Whether the plot has no point of the area. This is quick, and may be false though it has none.
pub fn Plot.surely_misses(self, area: Rectangle) -> Bool {
  claim if result {
    every point: Point { not (area.has(point) and @has(point)) }
  }

  not @corners.is_empty() and is_beyond(area, @corners)
}

// Whether some place along the boundary is within `reach / per` of the point.
pub fn Plot.is_near_boundary(self, point: Point, reach: Int, per: Int = 1) -> Bool {
  require per > 0

  sides_of(@boundary()).any(side => side.comes_within(point, reach, per: per))
}

pub fn Plot.footing_of(self, tree: Tree) -> Footing {
  claim (result == :over_line) == @is_over_line(tree)
  claim (result == :on_line) == (@line_touches(tree) and not @is_over_line(tree))

  if @is_estimated { return :inside }
  if not @has(tree.position) { return :over_line }
  if @is_near_boundary(tree.position, tree.diameter, per: 24) { :on_line } else { :inside }
}

pub fn Plot.trees_with(self, footing: Footing) -> List<Tree> {
  @trees.filter(tree => @footing_of(tree) == footing)
}

pub spec fn Plot.is_over_line(self, tree: Tree) -> Bool {
  not @is_estimated and not @has(tree.position)
}

// Whether some place along the boundary is within half the stem's diameter of its center. That's
// half of a twelfth, since the diameter is in inches.
pub spec fn Plot.line_touches(self, tree: Tree) -> Bool {
  not @is_estimated and any side in sides_of(@boundary()) {
    any way: Fraction { side.passes_near(tree.position, tree.diameter, 2 * 12, way) }
  }
}

pub fn Plot.is_in_buffer(self, tree: Tree, buffer_feet: BufferFeet) -> Bool {
  // Some place along some stream is that close to the stem.
  claim result == any stream in @streams {
    any way: Fraction {
      stream.passes_near(tree.position, buffer_feet * foot, 1, way)
    }
  }

  around_stem = Circle { center: tree.position, radius: buffer_feet * foot }
  @streams.any(segment => around_stem.touches(segment))
}

pub fn Limits.is_canopy(self, tree: Tree) -> Bool { tree.diameter >= @min_canopy_inches * inch }

pub fn Limits.gap_radius(self) -> Size {
  // The claims about gaps share this with the code, so a slip here would otherwise go unnoticed.
  claim result == 5 * @max_gap_feet  // Half the limit, in tenths of a foot

  @max_gap_feet * foot / 2
}
