// Small plots for tests, measured in whole feet and inches.
import ./geometry { Point, Rectangle, Segment, foot }
import ./plot { Plot, Quality, Tree, inch }

pub fn at(x: Int, y: Int) -> Point { Point { x: x * foot, y: y * foot } }

pub fn tree_at(
  x: Int,
  y: Int,
  quality: Quality = :fair,
  inches: Int = 12,
  height: Int = 60,
  radius: Int = 10,
  species: Str = "Red maple",
  is_habitat: Bool = false,
) -> Tree {
  Tree {
    tag: "{x}/{y}",
    species,
    position: at(x, y),
    diameter: inches * inch,
    height: height * foot,
    crown_radius: radius * foot,
    quality,
    is_habitat,
  }
}

pub fn square_plot(trees: [Tree], side: Int = 100, streams: [Segment] = []) -> Plot {
  bounds = Rectangle { west: 0, south: 0, east: side * foot, north: side * foot }
  Plot { name: "Test plot", bounds, trees, streams }
}
