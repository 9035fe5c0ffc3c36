// Small plots for tests, measured in whole feet and inches.
import ./geometry { Point, Rectangle, Segment, foot }
import ./plot { Limits, Plot, Quality, Tree, inch }
import ./stand { Stand }

pub fn at(x: Int, y: Int) -> Point { Point { x: x * foot, y: y * foot } }

pub fn tree_at(
  x: Int,
  y: Int,
  quality: Quality = :fair,
  inches: Int = 12,
  height: Int = 60,
  radius: Int = 10,
  species: Str = "Red maple",
  is_habitat: Bool = false,
) -> Tree {
  Tree {
    tag: "{x}/{y}",
    species,
    position: at(x, y),
    diameter: inches * inch,
    height: height * foot,
    crown_radius: radius * foot,
    quality,
    is_habitat,
  }
}

pub fn square_plot(trees: [Tree], side: Int = 100, streams: [Segment] = []) -> Plot {
  bounds = Rectangle { west: 0, south: 0, east: side * foot, north: side * foot }
  Plot { name: "Test plot", bounds, trees, streams }
}

// These limits stop no cut but the last tree's, so a test can tighten just the one that it's about.
pub const loose = Limits { min_density: 0, max_gap_feet: 200, buffer_feet: 0 }

pub fn stand_of(trees: [Tree], limits: Limits = loose) -> Stand {
  Stand(square_plot(trees), limits)
}

type Feet = Int where 0 <= it <= 60
type Girth = Int where 4 <= it <= 24

// Generated trees are all within 60 feet, so that they get in each other's way.
pub data Seedling { x: Feet, y: Feet, inches: Girth, quality: Quality, habitat_roll: u8 }

pub type Grove = List<Seedling> where it.size <= 20

pub fn grown_plot(seedlings: [Seedling]) -> Plot {
  trees = seedlings.map(
    it => tree_at(
      it.x,
      it.y,
      it.quality,
      inches: it.inches,
      height: 30 + 2 * it.inches,
      radius: 3 + it.inches / 2,
      is_habitat: it.habitat_roll % 8 == 7,
    )
  )
  square_plot(trees, side: 60, streams: [Segment { from: at(60, 20), to: at(30, 60) }])
}
