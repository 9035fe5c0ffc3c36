import ./fixtures { at, square_plot, tree_at }

test "the buffer runs along both banks, and includes its edge" {
  plot = square_plot([], streams: [Segment { from: at(50, 0), to: at(50, 100) }])
  buffered = [24, 25, 50, 75, 76].filter(x => plot.is_in_buffer(tree_at(x, 50), 25))
  expect buffered == [25, 50, 75]
}

expect not square_plot([]).is_in_buffer(tree_at(0, 0), 300)
