import ./fixtures { at, corners_at, plot_within, square_plot, tree_at }
import ./geometry { Coordinate }

test "the buffer runs along both banks, and includes its edge" {
  plot = square_plot([], streams: [Segment { from: at(50, 0), to: at(50, 100) }])
  buffered = [24, 25, 50, 75, 76].filter(x => plot.is_in_buffer(tree_at(x, 50), 25))
  expect buffered == [25, 50, 75]
}

test "the buffer follows a stream past its bends, and every other stream too" {
  plot = square_plot([], streams: [
    Segment { from: at(10, 0), to: at(10, 50) },
    Segment { from: at(10, 50), to: at(60, 50) },
    Segment { from: at(90, 0), to: at(90, 100) },
  ])
  expect plot.is_in_buffer(tree_at(40, 55), 5) and not plot.is_in_buffer(tree_at(40, 56), 5)
  expect plot.is_in_buffer(tree_at(85, 80), 5) and not plot.is_in_buffer(tree_at(84, 80), 5)

  // Nothing runs from the end of one stream to the start of the next.
  expect not plot.is_in_buffer(tree_at(75, 25), 5)
}

expect not square_plot([]).is_in_buffer(tree_at(0, 0), 300)

fn footing_at(plot: Plot, x: Coordinate, y: Coordinate, diameter: Diameter) -> Footing {
  plot.footing_of(Tree { ..tree_at(0, 0), position: Point { x, y }, diameter })
}

test "a stem is on the line if its center is on the plot, and within half its diameter of a side" {
  diamond = plot_within(corners_at("100,0 200,100 100,200 0,100"), [])
  (x, y, footing): (Int, Int, Footing) = each(
    (500, 500, :on_line),
    (507, 507, :on_line),
    (508, 507, :inside),
    (499, 500, :over_line),
    (493, 493, :over_line),
  )
  expect footing_at(diamond, x, y, 24 * inch) == footing
}

test "half a diameter isn't rounded to a tenth of a foot, and reaches to a corner too" {
  expect [239, 240].map(it => footing_at(square_plot([]), 10, 500, it)) == [:inside, :on_line]

  // The notch's corner is 0.4243 feet away, which is half of 10.18 inches.
  notched = plot_within(corners_at("0,0 20,0 20,10 10,10 10,20 0,20"), [])
  expect [101, 102].map(it => footing_at(notched, 97, 97, it)) == [:inside, :on_line]
}

test "the thickest stem and the longest side don't overflow" {
  half = plot_within(corners_at("-2000,-2000 2000,-2000 2000,2000"), [])
  expect footing_at(half, 19_000, -19_000, 120 * inch) == :inside
}

test "an estimated plot has no line" {
  expect footing_at(Plot { ..square_plot([]), is_estimated: true }, 0, 500, 120 * inch) == :inside
}
