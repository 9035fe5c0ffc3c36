// One acre of 20-inch oaks, whose western half is a stream's buffer. Each tree is 2.18 square feet.
import test_tabs { BrowserTab, css }
import ./glade { drop, open_work, pick }
import ./rules/fixtures { at, tree_at }
import ./rules/geometry { Rectangle, Segment }
import ./rules/plot { Limits, Plot, Tree }
import ./rules/work { Work }

with test_tabs

const stream = Segment { from: at(0, 0), to: at(0, 198) }
const thinned_columns = [200, 180, 160, 140, 120]

fn oaks(xs: [Int], ys: [Int]) -> List<Tree> {
  xs.flat_map(x => ys.map(y => tree_at(x, y, inches: 20, height: 80, radius: 15, species: "Oak")))
}

// The first trees are those at an x of 200, from south to north.
fn with_a_wooded_buffer() -> List<Tree> {
  oaks(thinned_columns, [25, 75, 125, 175])
    + oaks([10, 30, 50, 70, 90], [25, 55, 85, 115, 145, 175])
}

fn open_acre(trees: [Tree], streams: [Segment] = [stream], buffer_feet: Int = 110) -> BrowserTab {
  bounds = Rectangle { west: 0, south: 0, east: 2200, north: 1980 }
  limits = Limits { min_density: 80, max_gap_feet: 200, buffer_feet }
  open_work(Work { plot: Frozen.of(Plot { name: "Acre", bounds, trees, streams }), limits })
}

fn cut(tab: BrowserTab, numbers: [Int]) {
  for number in numbers {
    pick(tab, number)
    tab.press("c")
  }
}

test "the buffer's trees don't pay for cuts outside it" {
  tab = open_acre(with_a_wooded_buffer(), streams: List.filled(each(1, 2), stream))
  cut(tab, [1, 2, 11])
  expect tab.texts(css(".plan .tag")) == ["200/25"]
  expect tab.is_disabled("Cut")
  expect tab.is_visible(
    "Cutting it would leave less than 80 sq ft to the acre outside the buffers."
  )
}

test "cuts that were stored or saved before this rule are taken back, latest first, and named" {
  tab = open_acre(with_a_wooded_buffer())
  stored = tab.stored(:unsent, "thinning") else panic("the acre is stored")
  older = stored.cut_text(`,"limits"`).0
    + `,"limits":{"min_density":80,"max_gap_feet":200,"buffer_feet":110},`
    + `"marks":[[0,"cut"],[1,"cut"],[2,"cut"],[3,"cut"]]}`
  tab.store(:unsent, "thinning", older)
  tab.reload()
  expect tab.texts(css(".plan .tag")) == ["200/25"]
  expect tab.has_text(css(".taken-back"), "taken back: 200/75, 200/125, 200/175.")

  var file = """
    tag,species,x,y,dbh,quality,habitat,height,crown_radius,mark,mark_order,min_density,max_gap_feet,buffer_feet
    ,corner,0,0,,,,,,,,80,200,110
    ,corner,220,198,,,,,,,,,,
    S1,stream,0,0,,,,,,,,,,
    S1,stream,0,198,,,,,,,,,,
    """
  for index, tree in with_a_wooded_buffer() {
    mark = if index < 4 { "cut,{index + 1}" } else { "," }
    file.add("\n{tree.tag},Oak,{tree.tag.replace("/", ",")},20,fair,,80,15,{mark},,,")
  }

  tab.click("Load a plot")
  drop(tab, "Older.csv", file)
  expect tab.is_visible("Its limits take back 3 of its cuts: 200/75, 200/125, 200/175.")
  tab.click("Load")
  expect tab.texts(css(".plan .tag")) == ["200/25"] and tab.count(css(".taken-back")) == 0
}
