// A made-up acre of northern hardwoods, which is the same on every visit.
import random
import ./rules/geometry { Circle, Point, Rectangle, Segment, foot }
import ./rules/plot { Plot, Quality, Tree, inch }
import ./rules/timber { usual_crown_radius, usual_height }

const width_feet = 240
const depth_feet = 180
const tree_count = 150
const least_spacing = 115

// The shares say how common a species is on dry ground and by the brook.
table Species  | label: Str     | dry_share: F64 | wet_share: F64 | inches: F64 | good_odds: F64 {
  red_oak      | "Red oak"      | 26.0           | 2.0            | 14.5        | 0.5
  sugar_maple  | "Sugar maple"  | 22.0           | 8.0            | 11.5        | 0.45
  red_maple    | "Red maple"    | 24.0           | 22.0           | 11.0        | 0.06
  beech        | "Beech"        | 14.0           | 4.0            | 10.0        | 0.0
  white_pine   | "White pine"   | 9.0            | 2.0            | 16.0        | 0.4
  yellow_birch | "Yellow birch" | 5.0            | 26.0           | 10.0        | 0.35
  hemlock      | "Hemlock"      | 1.0            | 36.0           | 11.0        | 0.1
}

pub fn sample_plot() -> Plot {
  var rng = random.new(7)
  var trees = List<Tree>()
  while trees.size < tree_count {
    position = Point {
      x: rng.between(4 * foot, (width_feet - 4) * foot),
      y: rng.between(4 * foot, (depth_feet - 4) * foot),
    }

    is_taken = trees.any(tree => tree.position.distance(position) < least_spacing)
    if not is_taken and not is_near_brook(position, 8) { trees.push(grow(edit rng, position)) }
  }

  // A crew numbers the trees as it walks the plot in strips.
  trees.sort_by(tree => (tree.position.x / (40 * foot), tree.position.y))
  for index in 0..trees.size { trees[index].tag = "{index + 1}" }

  bounds = Rectangle { west: 0, south: 0, east: width_feet * foot, north: depth_feet * foot }
  Plot { name: "Alder Brook sample", bounds, trees, streams: brook() }
}

fn brook() -> List<Segment> {
  bends = [
    (168, 180), (171, 163), (181, 148), (195, 137), (204, 122), (207, 103), (214, 87), (226, 76),
    (240, 71),
  ].map(((x, y)) => Point { x: x * foot, y: y * foot })
  List.filled_by(bends.size - 1, at => Segment { from: bends[at], to: bends[at + 1] })
}

fn is_near_brook(center: Point, feet: Int) -> Bool {
  brook().any(segment => Circle { center, radius: feet * foot }.touches(segment))
}

fn grow(edit rng: random.Rng, position: Point) -> Tree {
  is_wet = is_near_brook(position, 45)
  shares = Species.all.map(it => if is_wet { it.wet_share } else { it.dry_share })
  species = Species.all[rng.weighted(shares) else panic("the shares are positive")]
  inches = species.inches * (0.55 + 0.5 * rng.float() + 0.45 * rng.float())
  diameter = (inches * F64(inch)).to_int_clamped()
  quality: Quality = if inches > max(10.0, 0.9 * species.inches) and rng.chance(species.good_odds) {
    :good
  } else if rng.chance(0.6) {
    :fair
  } else {
    :poor
  }

  Tree {
    tag: "",
    species: species.label,
    position,
    diameter,
    height: usual_height(diameter) + rng.between(0, 14) * foot,
    crown_radius: usual_crown_radius(species.label, diameter) + rng.between(-5, 10),
    quality,
    is_habitat: quality == :poor and inches > 13.0 and rng.chance(0.6),
  }
}
