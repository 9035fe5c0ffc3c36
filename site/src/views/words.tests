import ../rules/fixtures { Grove, Sketch, at, grown_plot, loose, plot_within, untangled }
import ../rules/forecast { gap_from_cutting }
import ../rules/plot { Limits }
import ../rules/stand { Obstacle, Stand }

expect gap(none) == "no gap"
expect gap(Circle { center: at(0, 0), radius: 100 * foot }) == "a gap of over 200 ft"
expect gap(Circle { center: at(0, 0), radius: 250 * foot }) == "a gap of over 200 ft"

test "the width that's shown is the tightest gap limit that allows the cut" (grove: Grove) {
  var plot = grown_plot(grove)
  plot.streams.clear()

  // An estimated plot has no line trees, so those at its edge are tried too.
  plot.is_estimated = true
  expect_tightest_limits(plot)
}

test "it's the tightest within any boundary too" (grove: Grove, sketch: Sketch) {
  corners = untangled(sketch, 5 * foot) else return
  expect_tightest_limits(Plot {
    ..plot_within(corners, grown_plot(grove).trees),
    is_estimated: true,
  })
}

fn expect_tightest_limits(plot: Plot) {
  for index, tree in plot.trees {
    shown = gap(gap_from_cutting(Stand(plot, loose), index))
    feet = shown.replace("a gap of ", "").replace(" ft", "").to_int() else continue
    if tree.is_habitat or feet <= 5 { continue }
    expect Stand(plot, Limits { ..loose, max_gap_feet: feet }).obstacle(index) is none
    expect Stand(plot, Limits { ..loose, max_gap_feet: feet - 1 }).obstacle(index) == Obstacle.gap
  }
}
