// Small plots for tests, measured in whole feet and inches.
import ./boundary { are_in_line, sides_that_meet }
import ./geometry { Point, Rectangle, Segment, foot }
import ./plot { Limits, Plot, Quality, Tree, inch }
import ./stand { Stand }

pub fn at(x: Int, y: Int) -> Point { Point { x: x * foot, y: y * foot } }

// Reads places such as "0,0 9,0 0,9".
pub fn corners_at(places: Str) -> List<Point> {
  places.words().list().map(place => {
    feet = place.split(',').list().map(it => it.to_int() else panic("a place is two numbers"))
    at(feet[0], feet[1])
  })
}

// Three quarters of an acre, whose notch is to the northeast.
pub fn ell() -> List<Point> { corners_at("0,0 220,0 220,99 110,99 110,198 0,198") }

pub fn tree_at(
  x: Int,
  y: Int,
  quality: Quality = :fair,
  inches: Int = 12,
  height: Int = 60,
  radius: Int = 10,
  species: Str = "Red maple",
  is_habitat: Bool = false,
) -> Tree {
  Tree {
    tag: "{x}/{y}",
    species,
    position: at(x, y),
    diameter: inches * inch,
    height: height * foot,
    crown_radius: radius * foot,
    quality,
    is_habitat,
  }
}

// The same trees, with tags that count from 1.
pub fn numbered(trees: [Tree]) -> List<Tree> {
  List.filled_by(trees.size, index => Tree { ..trees[index], tag: "{index + 1}" })
}

pub fn square_plot(trees: [Tree], side: Int = 100, streams: [Segment] = []) -> Plot {
  bounds = Rectangle { west: 0, south: 0, east: side * foot, north: side * foot }
  Plot { name: "Test plot", bounds, trees, streams }
}

pub fn plot_within(corners: [Point], trees: [Tree], streams: [Segment] = []) -> Plot {
  Plot("Test plot", :polygon(corners), trees, streams)
}

// These limits stop no cut but the last tree's, so a test can tighten just the one that it's about.
pub const loose = Limits { min_density: 0, max_gap_feet: 200, buffer_feet: 0 }

pub fn stand_of(trees: [Tree], limits: Limits = loose) -> Stand {
  Stand(square_plot(trees), limits)
}

type Feet = Int where 0 <= it <= 60
type Girth = Int where 4 <= it <= 24

// Generated trees are all within 60 feet, so that they get in each other's way.
pub data Seedling { x: Feet, y: Feet, inches: Girth, quality: Quality, habitat_roll: u8 }

pub type Grove = List<Seedling> where it.size <= 20

pub fn grown_plot(seedlings: [Seedling]) -> Plot {
  trees = seedlings.map(
    it => tree_at(
      it.x,
      it.y,
      it.quality,
      inches: it.inches,
      height: 30 + 2 * it.inches,
      radius: 3 + it.inches / 2,
      is_habitat: it.habitat_roll % 8 == 7,
    )
  )
  square_plot(trees, side: 60, streams: [Segment { from: at(60, 20), to: at(30, 60) }])
}

// The grid is coarse, so that corners are often level or in line with each other.
type Step = Int where 0 <= it <= 12

pub type Sketch = List<(Step, Step)> where it.size <= 16

// Puts each corner of the sketch wherever it leaves the boundary clear of itself, if anywhere does.
// A step of the grid is this many tenths of a foot.
pub fn untangled(sketch: Sketch, step: Int) -> List<Point>? {
  var corners = List<Point>()
  for (x, y) in sketch {
    corner = Point { x: x * step, y: y * step }
    if corners.has(corner) { continue }
    for place in 0..=corners.size {
      corners.insert(place, corner)
      if corners.size < 3 or (not are_in_line(corners) and sides_that_meet(corners) is none) {
        break
      }

      _ = corners.remove(place)
    }
  }

  if corners.size < 3 { none } else { corners }
}
