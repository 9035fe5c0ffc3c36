import ./fixtures { ell, plot_within, square_plot, tree_at }
import ./geometry { Rectangle }

test "density is the stems' area for each acre" {
  // These cover π/4 and π square feet, on 10,000 square feet: 3.92699 × 4.356 = 17.106.
  plot = square_plot([tree_at(10, 10, inches: 12), tree_at(50, 50, inches: 24)])
  expect density_of(plot.trees.sum(stem_size), plot) == 17_105
  expect density_of(0, plot) == 0
}

test "the area is the width times the depth, wherever the origin is" {
  // An acre is 660 feet by 66, and a 24-inch stem covers π square feet.
  acre = Plot {
    ..square_plot([]),
    bounds: Rectangle { west: -600, south: 100, east: 6000, north: 760 },
  }

  expect density_of(stem_size(tree_at(0, 20, inches: 24)), acre) == 3141
}

test "the area is the boundary's own, and not that of the box around it" {
  // The L is three quarters of an acre.
  expect density_of(stem_size(tree_at(20, 20, inches: 24)), plot_within(ell(), [])) == 4188
}
