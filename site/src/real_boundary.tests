import test_tabs { BrowserTab, css, open_tab }
import ./tests/helpers/lots { diamond, lot, open_lot, preview_lot, stem, strip }
import ./tests/helpers/page { cut, cut_tags, density, forecast_gap, heading, pick }

with test_tabs

test "a plot has the acres and the density of its own ground, however its corners are listed" {
  (corners, acres, expected) = each(
    (diamond, "0.46", "3.0"),
    ("0,100 100,200 200,100 100,0", "0.46", "3.0"),
    ("100,0 200,100 100,200 0,100 100,0", "0.46", "3.0"),
    ("0,0 200,0 0,200 200,200", "0.92", "1.5"),
  )
  tab = open_lot(lot(corners, [stem("1", "100,100", inches: "16")]))
  expect tab.is_visible("Lot · {acres} acres · 1 tree") and density(tab) == expected
}

// Thirty oaks stand on three quarters of an acre. The first three are at a y of 25.
fn ell_with(others: [Text], limits: Str = "80,200,25") -> Text {
  var rows = List<Text>()
  for y in [25, 75, 125, 175] {
    for x in 20..=(if y < 99 { 200 } else { 100 }) by 20 {
      rows.push(stem("{rows.size + 1}", "{x},{y}", inches: "20", radius: 15))
    }
  }

  lot("0,0 220,0 220,99 110,99 110,198 0,198", rows + others, limits: limits)
}

const in_notch = stem("N", "160,150", inches: "20", radius: 15)

const notch_tags =
  "Trees over the line, which are the adjoining owner's, can't be cut and aren't counted: N."

test "an L's cuts stop at its own density, and a tree in its notch doesn't pay for another" {
  has_neighbor = each(false, true)
  tab = preview_lot(ell_with(if has_neighbor { [in_notch] } else { [] }))
  expect tab.has_text(css(".preview"), "Lot has 30 trees on 0.75 acres, at 87.2 sq ft/acre")
  expect tab.is_visible(notch_tags) == has_neighbor
  tab.click("Load")
  expect tab.is_visible("Lot · 0.75 acres · 30 trees") and density(tab) == "87.2"
  for index, expected in ["84.3", "81.4", "81.4"] {
    cut(tab, [index + 1])
    expect density(tab) == expected
  }

  expect tab.is_visible("Cutting it would leave less than 80 sq ft to the acre.")
  tab.click("Owner's report")
  expect tab.has_text(css("#summary"), "Cut 2 of 30 trees")
  expect tab.is_visible(notch_tags) == has_neighbor
}

test "a buffer's part over the notch doesn't count" {
  stream: List<Text> = ["S,stream,220,0,,,,,,,,,", "S,stream,220,198,,,,,,,,,"]
  tab = open_lot(ell_with(stream + [in_notch], limits: "80,200,55"))
  expect tab.texts(css("#density-outside b")) == ["90.7"]
}

fn expect_thinned_ell(tab: BrowserTab) {
  expect tab.is_visible("Lot · 0.75 acres · 30 trees") and tab.count(css(".crown")) == 31
  expect density(tab) == "81.4" and cut_tags(tab) == ["1", "2"]
  tab.click("Owner's report")
  expect tab.is_visible(notch_tags)
  tab.click("Marking")
}

test "the boundary and every tree outlast Undo, a reload, and saving and loading" {
  set_time_limit(120s)
  field = open_lot(ell_with([in_notch]))
  cut(field, [1, 2])
  for control in ["Load a plot", "Save the open plot", "Use a fresh sample", "Load", "Undo"] {
    field.click(control)
  }

  expect_thinned_ell(field)
  field.reload()
  expect_thinned_ell(field)
  expect_thinned_ell(open_lot(field.downloads()[0].text(), browser: "office"))
}

fn open_strip(places: [Int], others: [Text] = []) -> BrowserTab {
  open_lot(lot(strip, places.map(it => stem("{it}", "{it},{it}")) + others, limits: "0,30,25"))
}

// The page rounds a gap's width up, so that it reads as over the limit just when it is.
fn expect_gap(tab: BrowserTab, place: Int, whole_feet: Int) {
  pick(tab, place)
  expect tab.attribute(css(".plan .gap"), "r") == "{5 * whole_feet}"
  expect forecast_gap(tab) == "a gap of {whole_feet + 1} ft"
  expect tab.is_visible("Cutting it would open a gap more than 30 ft across.") == (whole_feet >= 30)
  expect tab.is_disabled("Cut") == (whole_feet >= 30)
}

test "a gap is centered on the strip" {
  tab = open_strip([25, 40, 55, 70, 85])
  expect_gap(tab, 3, 20)
  tab.click("Cut")
  expect_gap(tab, 2, 41)
}

test "trees over the line close a gap, if they're in the canopy" {
  places = [15, 35, 55, 75, 95]
  expect_gap(open_strip(places), 3, 34)
  (inches, whole_feet) = each(("14", 11), ("4.9", 34))
  beyond = [stem("A", "45,65", inches: inches), stem("B", "65,45", inches: inches)]
  expect_gap(open_strip(places, others: beyond), 3, whole_feet)
}

test "a thousand trees within 200 corners can be loaded, marked and corrected" {
  set_time_limit(120s)

  // The north side zigzags between the last two rows of trees, so the last row is over the line.
  zigzag = List.filled_by(198, n => "{3 * (197 - n) + 40},{if n % 2 == 0 { 372 } else { 380 }}")
  corners = "-9,-9 640,-9 {zigzag[..197].join(" ")} -9,376"
  rows = List.filled_by(1000, n => {
    stem("{n}", "{n % 40 * 16},{n / 40 * 16}", quality: if n % 7 == 0 { "good" } else { "fair" })
  })

  tab = open_lot(lot(corners, rows, limits: "80,30,25"))
  for _ in 0..5 { tab.press("c") }
  expect cut_tags(tab).size == 5 and tab.count(css(".crown.over-line")) == 40
  tab.click("Correct")
  tab.type(css("#diameter"), "18.4")
  tab.click("Apply")
  expect cut_tags(tab).size == 5 and tab.has_text(css(".facts"), "18.4 in")
}

test "the sample has neither kind of tree" {
  tab = open_tab("/")
  expect heading(tab) == "Red oak 106" and tab.is_visible("Next of 75 in the queue")
  expect tab.texts(css(".scoreboard b")) == ["129.4", "134.1", "41%", "0", "0"]
  tab.click("Owner's report")
  expect tab.count(css(".on-line-tags, .over-line-tags")) == 0
}
