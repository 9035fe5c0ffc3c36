// One acre of 20-inch oaks, whose western half is a stream's buffer. Each tree is 2.18 square feet.
import test_tabs { BrowserTab, css }
import ./glade { open_work, pick }
import ./rules/fixtures { at, tree_at }
import ./rules/geometry { Rectangle, Segment }
import ./rules/plot { Limits, Plot, Tree }
import ./rules/work { Work }

with test_tabs

const stream = Segment { from: at(0, 0), to: at(0, 198) }
const thinned_columns = [200, 180, 160, 140, 120]

fn oaks(xs: [Int], ys: [Int]) -> List<Tree> {
  xs.flat_map(x => ys.map(y => tree_at(x, y, inches: 20, height: 80, radius: 15, species: "Oak")))
}

// The first trees are those at an x of 200, from south to north.
fn with_a_wooded_buffer() -> List<Tree> {
  oaks(thinned_columns, [25, 75, 125, 175])
    + oaks([10, 30, 50, 70, 90], [25, 55, 85, 115, 145, 175])
}

fn open_acre(trees: [Tree], streams: [Segment] = [stream], buffer_feet: Int = 110) -> BrowserTab {
  bounds = Rectangle { west: 0, south: 0, east: 2200, north: 1980 }
  limits = Limits { min_density: 80, max_gap_feet: 200, buffer_feet }
  open_work(Work { plot: Frozen.of(Plot { name: "Acre", bounds, trees, streams }), limits })
}

fn cut(tab: BrowserTab, numbers: [Int]) {
  for number in numbers {
    pick(tab, number)
    tab.press("c")
  }
}

test "the buffer's trees don't pay for cuts outside it" {
  tab = open_acre(with_a_wooded_buffer(), streams: List.filled(each(1, 2), stream))
  cut(tab, [1, 2, 11])
  expect tab.texts(css(".plan .tag")) == ["200/25"]
  expect tab.is_disabled("Cut")
  expect tab.is_visible(
    "Cutting it would leave less than 80 sq ft to the acre outside the buffers."
  )
}
