// A plot of five trees for the page's tests, which is small enough to work out by hand.
//
// All are 60 feet tall, with crowns 20 feet across. The oak is the only good one, and the others
// crowd it by 500, 166, 333 and 100. Their diameters squared add up to 1,008 square inches, and on
// 10,000 square feet each of those is 0.02376 square feet to the acre.
import test_tabs { BrowserTab }
import ../../rules/fixtures { at, numbered, square_plot, tree_at }
import ../../rules/geometry { Segment }
import ../../rules/plot { Limits, Tree }
import ../../rules/work { Work }
import ./page { open_work }

pub fn open_glade(min_density: Int = 10, max_gap_feet: Int = 200) -> BrowserTab {
  trees = [
    tree_at(50, 50, :good, inches: 16, species: "Red oak"),
    tree_at(60, 50, :poor),
    tree_at(50, 30, species: "Beech"),
    tree_at(35, 50, :poor, inches: 20, species: "Beech", is_habitat: true),
    tree_at(50, 72, inches: 8, species: "Hemlock"),
  ]
  open_trees(trees, Limits { min_density, max_gap_feet, buffer_feet: 25 })
}

// The trees are numbered from 1, and a stream runs 10 feet inside the plot's north edge.
pub fn open_trees(trees: [Tree], limits: Limits) -> BrowserTab {
  plot = square_plot(numbered(trees), streams: [Segment { from: at(0, 90), to: at(100, 90) }])
  open_work(Work { plot: Frozen.of(plot), limits })
}
