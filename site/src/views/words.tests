import ../rules/fixtures { Grove, at, grown_plot, loose }
import ../rules/forecast { gap_from_cutting }
import ../rules/plot { Limits }
import ../rules/stand { Obstacle, Stand }

expect gap(none) == "no gap"
expect gap(Circle { center: at(0, 0), radius: 100 * foot }) == "a gap of over 200 ft"

test "the width that's shown is the tightest gap limit that allows the cut" (grove: Grove) {
  var plot = grown_plot(grove)
  plot.streams.clear()

  // An estimated plot has no line trees, so those at its edge are tried too.
  plot.is_estimated = true
  for index, tree in plot.trees {
    shown = gap(gap_from_cutting(Stand(plot, loose), index))
    feet = shown.replace("a gap of ", "").replace(" ft", "").to_int() else continue
    if tree.is_habitat or feet <= 5 { continue }
    expect Stand(plot, Limits { ..loose, max_gap_feet: feet }).obstacle(index) is none
    expect Stand(plot, Limits { ..loose, max_gap_feet: feet - 1 }).obstacle(index) == Obstacle.gap
  }
}
