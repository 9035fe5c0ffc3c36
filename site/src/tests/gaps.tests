// The gap limit: in the canopy, across a notch in the boundary, and on a narrow strip.
import test_tabs { BrowserTab, css, open_tab }
import ../rules/fixtures { numbered, square_plot, tree_at }
import ../rules/plot { Diameter, Limits }
import ../rules/work { Work }
import ./helpers/lots { lot, open_lot, stem, strip }
import ./helpers/page {
  cut_tags, forecast_gap, heading, load, open_with_gap_limit, open_work, pick, preview,
  reload_with_json, store_work, stored_json, stored_work,
}

with test_tabs

const ash = 2
const beech_at_25_25 = 25
const refusal = "Cutting it would open a gap more than 30 ft across."

// An oak and an ash stand over a hundred small beeches.
fn open_wood(beech_diameter: Diameter) -> BrowserTab {
  canopy = [
    tree_at(50, 50, :good, inches: 16, height: 80, radius: 12, species: "Oak"),
    tree_at(65, 50, :poor, inches: 14, height: 80, radius: 12, species: "Ash"),
  ]
  beeches = List.filled_by(100, n => {
    var beech = tree_at(5 + n / 10 * 10, 5 + n % 10 * 10, height: 15, radius: 4, species: "Beech")
    beech.diameter = beech_diameter
    beech
  })

  plot = square_plot(numbered(canopy[..] + beeches))
  open_work(Work { plot: Frozen.of(plot), limits: Limits { min_density: 0, max_gap_feet: 30 } })
}

test "saplings don't close the gap that a canopy tree would leave" {
  tab = open_wood(each(20, 49))
  expect heading(tab) != "Ash 2"
  pick(tab, ash)
  expect tab.is_disabled("Cut") and tab.is_visible(refusal)

  // The plot's eastern corners are 58.7 feet from the oak's crown.
  expect forecast_gap(tab) == "a gap of 118 ft"
  tab.press("c")
  expect tab.count(css(".crown.felled")) == 0
}

test "saplings do close the gap that another sapling would leave" {
  tab = open_wood(20)
  pick(tab, beech_at_25_25)
  expect forecast_gap(tab) == "a gap of 12 ft"
  tab.click("Cut")
  expect cut_tags(tab) == ["25"]
}

test "a tree of just the canopy diameter closes a gap" {
  tab = open_wood(50)
  expect heading(tab) == "Ash 2" and forecast_gap(tab) == "a gap of 7 ft"
}

fn type_canopy_diameter(tab: BrowserTab, inches: Str) {
  tab.click("Limits")
  tab.type(css("#canopy-diameter"), inches)
}

test "the canopy diameter is set, saved, previewed, reported and undone" {
  set_time_limit(120s)
  field = open_wood(20)
  type_canopy_diameter(field, "2")
  field.click("Apply")
  expect heading(field) == "Ash 2"
  for control in ["Cut", "Load a plot", "Save the open plot"] { field.click(control) }

  office = open_tab("/", browser: "office")
  preview(office, "Wood.csv", field.downloads()[0].text())
  expect office.has_text(css(".preview"), "a canopy diameter of 2 in.")
  office.click("Load")
  expect cut_tags(office) == ["2"]

  type_canopy_diameter(office, "3")
  expect office.is_visible("These limits take back 1 cut: 2.")
  office.click("Apply")
  expect office.count(css(".crown.felled")) == 0
  office.click("Undo")
  office.click("Owner's report")
  expect cut_tags(office) == ["2"]
  expect office.has_text(css("#summary"), "Trees of 2 in or more are the canopy")
}

test "work that was stored with only three limits takes 5 inches, and names the cut that loses" {
  tab = open_wood(20)
  older = stored_json(tab).cut_text(`"limits"`).0
    + `"limits":{"min_density":0,"max_gap_feet":30,"buffer_feet":25},"marks":[[1,"cut"],[24,"cut"]]}`
  reload_with_json(tab, older)
  expect tab.has_text(css(".taken-back"), "taken back: 2.")
  expect cut_tags(tab) == ["25"]
  tab.click("Limits")
  expect tab.value(css("#canopy-diameter")) == "5"
}

// The ash is all that stands between two oaks and the bare east arm of the U.
const u_plot = """
  tag,species,x,y,dbh,quality,habitat
  1,Ash,45,60,15,poor,
  2,Oak,35,48,15,good,
  3,Oak,35,72,15,good,
  ,corner,0,0,,,
  ,corner,120,0,,,
  ,corner,120,100,,,
  ,corner,80,100,,,
  ,corner,80,20,,,
  ,corner,50,20,,,
  ,corner,50,100,,,
  ,corner,0,100,,,
  """

// The first tree is suggested and cut, or else neither, and its forecast has this gap.
fn expect_ash(text: Str, gap_limit: Int, forecast: Str, may_cut: Bool) {
  tab = open_with_gap_limit(gap_limit)
  load(tab, "U.csv", text)
  expect (heading(tab) == "Ash 1") == may_cut
  if not may_cut { pick(tab, 1) }
  expect forecast_gap(tab) == forecast
  expect tab.is_visible("Cutting it would open a gap more than {gap_limit} ft across.") != may_cut
  tab.press("c")
  expect cut_tags(tab).has("1") == may_cut
}

test "a gap across the notch forbids a cut under every limit that it's over" {
  set_time_limit(120s)
  gap_limit = each(30, 45, 46, 171, 172, 200)
  expect_ash(u_plot, gap_limit, "a gap of 172 ft", gap_limit >= 172)
}

test "the forecast finds a gap across the notch, though there's none of half its width" {
  set_time_limit(120s)
  gap_limit = each(30, 60, 94, 95, 148)
  text = u_plot.replace("corner,80,", "corner,83,") + "\n4,Oak,119,60,8,good,"
  expect_ash(text, gap_limit, "a gap of 95 ft", gap_limit >= 95)
}

test "a tree over the line, in the notch, closes that gap" {
  expect_ash(u_plot + "\n4,Oak,65,60,15,good,", each(30, 60), "a gap of 11 ft", true)
}

test "a gap of over 200 feet across the notch forbids a cut under any limit" {
  gap_limit = each(30, 200)
  text = u_plot.replace("corner,80,", "corner,280,").replace("corner,120,", "corner,320,")
  expect_ash(text, gap_limit, "a gap of over 200 ft", false)
}

test "a twin stem on a large bare plot leaves no gap" {
  text = """
    tag,species,x,y,dbh,quality,habitat
    1,Ash,500,500,15,poor,
    2,Oak,500,500,15,good,
    ,corner,0,0,,,
    ,corner,1000,1000,,,
    """
  expect_ash(text, 30, "no gap", true)
}

test "a file or stored work loses the cut that opens a gap across the notch, and names it" {
  marks: List<Text> = ["mark", "cut"]
  var text = ""
  for at, line in u_plot.lines() { text.add("{line},{marks.get(at) else ""}\n") }
  tab = open_with_gap_limit(30)
  preview(tab, "U.csv", text)
  expect tab.is_visible("Your limits take back 1 of its cuts: 1.")
  tab.click("Load")
  expect cut_tags(tab).is_empty()

  var work = stored_work(tab)
  work.marks[0] = :cut
  store_work(tab, work)
  tab.reload()
  expect cut_tags(tab).is_empty() and tab.has_text(css(".taken-back"), "taken back: 1.")
}

fn open_strip(places: [Int], others: [Text] = []) -> BrowserTab {
  open_lot(lot(strip, places.map(it => stem("{it}", "{it},{it}")) + others, limits: "0,30,25"))
}

// The page rounds a gap's width up, so that it reads as over the limit just when it is.
fn expect_gap(tab: BrowserTab, place: Int, whole_feet: Int) {
  pick(tab, place)
  expect tab.attribute(css(".plan .gap"), "r") == "{5 * whole_feet}"
  expect forecast_gap(tab) == "a gap of {whole_feet + 1} ft"
  expect tab.is_visible("Cutting it would open a gap more than 30 ft across.") == (whole_feet >= 30)
  expect tab.is_disabled("Cut") == (whole_feet >= 30)
}

test "a gap is centered on the strip" {
  tab = open_strip([25, 40, 55, 70, 85])
  expect_gap(tab, 3, 20)
  tab.click("Cut")
  expect_gap(tab, 2, 41)
}

test "trees over the line close a gap, if they're in the canopy" {
  places = [15, 35, 55, 75, 95]
  expect_gap(open_strip(places), 3, 34)
  (inches, whole_feet) = each(("14", 11), ("4.9", 34))
  beyond = [stem("A", "45,65", inches: inches), stem("B", "65,45", inches: inches)]
  expect_gap(open_strip(places, others: beyond), 3, whole_feet)
}

test "a long opening counts by its width, so all of a row can be cut but its ends" {
  set_time_limit(120s)
  var rows = List<Text>()
  for y in [40, 20, 60] {
    for x in 20..=400 by 20 { rows.push(stem("{rows.size + 1}", "{x},{y}", inches: "16")) }
  }

  tab = open_lot(lot("0,0 420,80", rows, limits: "0,30,25"))
  for place in 1..=20 {
    pick(tab, place)
    (feet, is_refused) = match place {
      1 | 20 => (33, true)
      2 => (16, false)
      else => (21, false)
    }

    expect forecast_gap(tab) == "a gap of {feet} ft" and tab.is_visible(refusal) == is_refused
    tab.press("c")
  }

  expect cut_tags(tab) == List.filled_by(18, n => "{n + 2}")
}
