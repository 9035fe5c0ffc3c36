import ./fixtures { Sketch, corners_at, plot_within, square_plot, tree_at, untangled }

fn gap_feet(tree: Tree, others: [Tree]) -> Int {
  gap = widest_gap(square_plot([]), tree, others, 200) else return 0
  gap.radius * 2 / foot
}

// Each of these crowns stops 15 feet short of the middle of the plot.
fn ring() -> List<Tree> {
  [tree_at(25, 50), tree_at(75, 50), tree_at(50, 25), tree_at(50, 75)]
}

test "a gap is the widest circle that touches none of the crowns around it" {
  expect gap_feet(tree_at(50, 50), ring()) == 29
}

test "a gap grows when the tree beside it is cut too" {
  expect gap_feet(tree_at(50, 50), ring()[1..]) > 60
}

test "a tree that's under another's crown, or has the very same crown, opens no gap" {
  expect gap_feet(tree_at(52, 50, radius: 4), [tree_at(50, 50)]) == 0
  expect gap_feet(tree_at(50, 50), [tree_at(50, 50)]) == 0
}

test "the last tree leaves the widest gap there is" { expect gap_feet(tree_at(50, 50), []) == 200 }

test "a gap is centered on the plot, and not just in the box around it" {
  strip = plot_within(corners_at("0,10 10,0 110,100 100,110"), [])
  others = [25, 40, 70, 85].map(it => tree_at(it, it, radius: 12))
  gap = widest_gap(strip, tree_at(55, 55, radius: 12), others, 200) else panic("there's a gap")

  // The strip's edge is 10.36 feet from the next two crowns.
  expect gap.radius * 2 / foot == 20 and strip.has(gap.center)
}

type Near = Int where -20 <= it <= 80
type Crowns = List<(Near, Near)> where 1 <= it.size <= 6

test "the search agrees with a look at every point, within any boundary" (
  sketch: Sketch,
  crowns: Crowns,
) {
  plot = plot_within(untangled(sketch, 5) else return, [])
  trees = crowns.map(((x, y)) => Tree { ..tree_at(0, 0, radius: 2), position: Point { x, y } })
  var has_gap = false
  for x in 0..=60 {
    for y in 0..=60 {
      touched = trees.map(tree => square(tree.position.x - x) + square(tree.position.y - y) <= 900)
      if touched[0] and not touched[1..].has(true) and plot.has(Point { x, y }) { has_gap = true }
    }
  }

  expect (find_gap(plot, 10, trees[0], trees[1..]) is not none) == has_gap
}
