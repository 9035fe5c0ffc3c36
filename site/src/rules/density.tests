import ./fixtures { square_plot, tree_at }

test "density is the stems' area for each acre" {
  // These cover π/4 and π square feet, on 10,000 square feet: 3.92699 × 4.356 = 17.106.
  plot = square_plot([tree_at(10, 10, inches: 12), tree_at(50, 50, inches: 24)])
  expect density_of(plot.trees, plot) == 17_105
  expect is_dense_enough(plot.trees, plot, 17)
  expect not is_dense_enough(plot.trees, plot, 18)
  expect density_of([], plot) == 0
}
