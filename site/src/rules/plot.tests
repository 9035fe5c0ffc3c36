import ./fixtures { at, square_plot, tree_at }

test "the buffer runs along both banks, and includes its edge" {
  plot = square_plot([], streams: [Segment { from: at(50, 0), to: at(50, 100) }])
  buffered = [24, 25, 50, 75, 76].filter(x => plot.is_in_buffer(tree_at(x, 50), 25))
  expect buffered == [25, 50, 75]
}

test "the buffer follows a stream past its bends, and every other stream too" {
  plot = square_plot([], streams: [
    Segment { from: at(10, 0), to: at(10, 50) },
    Segment { from: at(10, 50), to: at(60, 50) },
    Segment { from: at(90, 0), to: at(90, 100) },
  ])
  expect plot.is_in_buffer(tree_at(40, 55), 5) and not plot.is_in_buffer(tree_at(40, 56), 5)
  expect plot.is_in_buffer(tree_at(85, 80), 5) and not plot.is_in_buffer(tree_at(84, 80), 5)

  // Nothing runs from the end of one stream to the start of the next.
  expect not plot.is_in_buffer(tree_at(75, 25), 5)
}

expect not square_plot([]).is_in_buffer(tree_at(0, 0), 300)
