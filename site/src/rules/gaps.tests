import ./fixtures { square_plot, tree_at }

fn gap_feet(tree: Tree, others: [Tree]) -> Int {
  gap = widest_gap(square_plot([]).bounds, tree, others, 200) else return 0
  gap.radius * 2 / foot
}

// Each of these crowns stops 15 feet short of the middle of the plot.
fn ring() -> List<Tree> {
  [tree_at(25, 50), tree_at(75, 50), tree_at(50, 25), tree_at(50, 75)]
}

test "a gap is the widest circle that touches none of the crowns around it" {
  expect gap_feet(tree_at(50, 50), ring()) == 29
}

test "a gap grows when the tree beside it is cut too" {
  expect gap_feet(tree_at(50, 50), ring()[1..]) > 60
}

test "a tree that's under another's crown, or has the very same crown, opens no gap" {
  expect gap_feet(tree_at(52, 50, radius: 4), [tree_at(50, 50)]) == 0
  expect gap_feet(tree_at(50, 50), [tree_at(50, 50)]) == 0
}

test "the last tree leaves the widest gap there is" { expect gap_feet(tree_at(50, 50), []) == 200 }
