// The density limit, over the whole plot and outside the buffers.
//
// The plot is one acre of 20-inch oaks, whose western half is a stream's buffer. Each tree is 2.18
// square feet.
import test_tabs { BrowserTab, css }
import ../rules/fixtures { at, tree_at }
import ../rules/geometry { Rectangle, Segment }
import ../rules/plot { Limits, Plot, Tree }
import ../rules/work { Work }
import ./helpers/page { cut, cut_tags, open_work, pick, preview, reload_with_json, stored_json }

with test_tabs

const stream = Segment { from: at(0, 0), to: at(0, 198) }
const thinned_columns = [200, 180, 160, 140, 120]

fn oaks(xs: [Int], ys: [Int]) -> List<Tree> {
  xs.flat_map(x => ys.map(y => tree_at(x, y, inches: 20, height: 80, radius: 15, species: "Oak")))
}

// The first trees are those at an x of 200, from south to north.
fn with_a_wooded_buffer() -> List<Tree> {
  oaks(thinned_columns, [25, 75, 125, 175])
    + oaks([10, 30, 50, 70, 90], [25, 55, 85, 115, 145, 175])
}

fn open_acre(trees: [Tree], streams: [Segment] = [stream], buffer_feet: Int = 110) -> BrowserTab {
  bounds = Rectangle { west: 0, south: 0, east: 2200, north: 1980 }
  limits = Limits { min_density: 80, max_gap_feet: 200, buffer_feet }
  open_work(Work { plot: Frozen.of(Plot { name: "Acre", bounds, trees, streams }), limits })
}

fn densities(tab: BrowserTab) -> List<Text> { tab.texts(css(":is(#density, #density-outside) b")) }

fn forecast(tab: BrowserTab) -> Text { tab.texts(css(".forecast > p:first-child")).join("") }

test "both densities are shown while marking, in the forecast and in the report" {
  tab = open_acre(with_a_wooded_buffer(), streams: List.filled(each(1, 2), stream))
  expect densities(tab) == ["109.0", "87.2"]

  // This one is in the buffer.
  pick(tab, 21)
  expect forecast(tab)
    .contains("106.9 sq ft to the acre over the whole plot, 87.2 outside the buffers")
  pick(tab, 1)
  expect forecast(tab)
    .contains("106.9 sq ft to the acre over the whole plot, 82.9 outside the buffers")
  tab.click("Cut")
  tab.click("Owner's report")
  expect densities(tab) == ["106.9", "82.9"]
  expect tab.has_text(css("#density-outside"), "From 87.2. The limit is 80.")
  expect tab.has_text(css("#summary"), "80 sq ft/acre, over the whole plot or outside the buffers,")
}

test "a bare buffer still counts against the whole plot, and a wide one leaves no ground to thin" {
  tab = open_acre(oaks(thinned_columns, [25, 45, 65, 85, 105, 125, 145, 165]))
  cut(tab, [1, 2, 3, 4])
  expect densities(tab) == ["80.7", "161.4"]
  expect tab.is_visible(
    "Cutting it would leave less than 80 sq ft to the acre over the whole plot."
  )

  tab.click("Limits")
  tab.type(css("#stream-buffer"), "300")
  tab.click("Apply")
  pick(tab, 1)
  expect forecast(tab).starts_with("A cut would leave 85.0 sq ft to the acre, and")
  for screen in ["Owner's report", "Marking"] {
    tab.click(screen)
    expect densities(tab) == ["87.2"]
    expect tab.is_visible("The buffers cover the whole plot, so there's no ground to thin.")
  }
}

test "a plot with no buffer on it has one density" {
  far_off = Segment { from: at(-110, 0), to: at(-110, 198) }
  (streams, buffer_feet): (List<Segment>, Int) = each(([], 110), ([far_off], 110), ([stream], 0))
  tab = open_acre(oaks(thinned_columns, [25]), streams: streams, buffer_feet: buffer_feet)
  pick(tab, 1)
  expect densities(tab) == ["10.9"] and tab.count(css("#density-outside")) == 0
  expect forecast(tab).starts_with("A cut would leave 8.7 sq ft to the acre, and")
  expect tab.is_visible("Cutting it would leave less than 80 sq ft to the acre.")
}

test "the buffer's trees don't pay for cuts outside it" {
  tab = open_acre(with_a_wooded_buffer(), streams: List.filled(each(1, 2), stream))
  cut(tab, [1, 2, 11])
  expect cut_tags(tab) == ["200/25"]
  expect tab.is_disabled("Cut")
  expect tab.is_visible(
    "Cutting it would leave less than 80 sq ft to the acre outside the buffers."
  )
}

test "cuts that were stored or saved before this rule are taken back, latest first, and named" {
  tab = open_acre(with_a_wooded_buffer())
  older = stored_json(tab).cut_text(`,"limits"`).0
    + `,"limits":{"min_density":80,"max_gap_feet":200,"buffer_feet":110},`
    + `"marks":[[0,"cut"],[1,"cut"],[2,"cut"],[3,"cut"]]}`
  reload_with_json(tab, older)
  expect cut_tags(tab) == ["200/25"]
  expect tab.has_text(css(".taken-back"), "taken back: 200/75, 200/125, 200/175.")

  var file = """
    tag,species,x,y,dbh,quality,habitat,height,crown_radius,mark,mark_order,min_density,max_gap_feet,buffer_feet
    ,corner,0,0,,,,,,,,80,200,110
    ,corner,220,198,,,,,,,,,,
    S1,stream,0,0,,,,,,,,,,
    S1,stream,0,198,,,,,,,,,,
    """
  for index, tree in with_a_wooded_buffer() {
    mark = if index < 4 { "cut,{index + 1}" } else { "," }
    file.add("\n{tree.tag},Oak,{tree.tag.replace("/", ",")},20,fair,,80,15,{mark},,,")
  }

  preview(tab, "Older.csv", file)
  expect tab.is_visible("Its limits take back 3 of its cuts: 200/75, 200/125, 200/175.")
  tab.click("Load")
  expect cut_tags(tab) == ["200/25"] and tab.count(css(".taken-back")) == 0
}
