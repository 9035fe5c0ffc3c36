import ./fixtures { Sketch, corners_at, plot_within, square_plot, tree_at, untangled }

fn gap_feet(tree: Tree, others: [Tree]) -> Int {
  gap = widest_gap(square_plot([]), tree, others, 200) else return 0
  gap.radius * 2 / foot
}

// Each of these crowns stops 15 feet short of the middle of the plot.
fn ring() -> List<Tree> {
  [tree_at(25, 50), tree_at(75, 50), tree_at(50, 25), tree_at(50, 75)]
}

test "a gap is the widest circle that touches none of the crowns around it" {
  expect gap_feet(tree_at(50, 50), ring()) == 29
}

test "a gap grows when the tree beside it is cut too" {
  expect gap_feet(tree_at(50, 50), ring()[1..]) > 60
}

test "a tree that's under another's crown, or has the very same crown, opens no gap" {
  expect gap_feet(tree_at(52, 50, radius: 4), [tree_at(50, 50)]) == 0
  expect gap_feet(tree_at(50, 50), [tree_at(50, 50)]) == 0
}

test "the last tree leaves the widest gap there is" { expect gap_feet(tree_at(50, 50), []) == 200 }

test "a gap is centered on the plot, and not just in the box around it" {
  strip = plot_within(corners_at("0,10 10,0 110,100 100,110"), [])
  others = [25, 40, 70, 85].map(it => tree_at(it, it, radius: 12))
  gap = widest_gap(strip, tree_at(55, 55, radius: 12), others, 200) else panic("there's a gap")

  // The strip's edge is 10.36 feet from the next two crowns.
  expect gap.radius * 2 / foot == 20 and strip.has(gap.center)
}

test "stems that stand together on a large bare plot are searched without trying each point" {
  (east, north, crown_radius, feet) = each(
    (0, 0, 100, 0),
    (30, 40, 150, 0),  // The edges of the crowns meet.
    (30, 40, 149, 200),
    (1, 0, 100, 200),
  )
  other = Tree {
    ..tree_at(0, 0),
    position: Point { x: 5000 + east, y: 5000 + north },
    crown_radius,
  }

  gap = widest_gap(square_plot([], side: 2000), tree_at(500, 500), [other], 200)
  expect min(200, (gap?.radius else 0) * 2 / foot) == feet
}

test "nor is each point tried for a stem that's hemmed in by four, though none overtops it" {
  others = [(1, 0), (-1, 0), (0, 1), (0, -1)].map(((x, y)) => Tree {
    ..tree_at(0, 0),
    position: Point { x: 5000 + x, y: 5000 + y },
  })

  expect widest_gap(square_plot([], side: 2000), tree_at(500, 500), others, 200) is none
}

type Near = Int where -20 <= it <= 80
type Spread = Int where 10 <= it <= 30
type Crowns = List<(Near, Near, Spread)> where 1 <= it.size <= 6
type Least = Int where 0 <= it <= 40

test "the search agrees with a look at every point and radius, within any boundary" (
  sketch: Sketch,
  crowns: Crowns,
  least: Least,
) {
  plot = plot_within(untangled(sketch, 5) else return, [])
  trees = crowns.map(((x, y, crown_radius)) => Tree {
    ..tree_at(0, 0),
    position: Point { x, y },
    crown_radius,
  })

  var has_gap = false
  for x in 0..=60 {
    for y in 0..=60 {
      if not plot.has(Point { x, y }) { continue }

      // No point is more than 114 from a stem.
      for radius in least..=114 {
        touched = trees.map(
          tree => square(tree.position.x - x) + square(tree.position.y - y)
            <= square(tree.crown_radius + radius)
        )
        if touched[1..].has(true) { break }
        if touched[0] { has_gap = true }
      }
    }
  }

  expect (find_gap(plot, least, trees[0], trees[1..]) is not none) == has_gap
}
