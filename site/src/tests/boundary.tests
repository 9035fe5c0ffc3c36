// A plot's boundary and its area, whether that's measured from corners or estimated without them.
import test_tabs { BrowserTab, css, open_tab }
import ./helpers/glade { open_glade }
import ./helpers/lots { diamond, lot, open_lot, preview_lot, stem }
import ./helpers/page {
  cut, cut_tags, density, load, preview, reload_with_json, saved_file, stored_json,
}

with test_tabs

test "a plot has the acres and the density of its own ground, however its corners are listed" {
  (corners, acres, expected) = each(
    (diamond, "0.46", "3.0"),
    ("0,100 100,200 200,100 100,0", "0.46", "3.0"),
    ("100,0 200,100 100,200 0,100 100,0", "0.46", "3.0"),
    ("0,0 200,0 0,200 200,200", "0.92", "1.5"),
  )
  tab = open_lot(lot(corners, [stem("1", "100,100", inches: "16")]))
  expect tab.is_visible("Lot · {acres} acres · 1 tree") and density(tab) == expected
}

// Thirty oaks stand on three quarters of an acre. The first three are at a y of 25.
fn ell_with(others: [Text], limits: Str = "80,200,25") -> Text {
  var rows = List<Text>()
  for y in [25, 75, 125, 175] {
    for x in 20..=(if y < 99 { 200 } else { 100 }) by 20 {
      rows.push(stem("{rows.size + 1}", "{x},{y}", inches: "20", radius: 15))
    }
  }

  lot("0,0 220,0 220,99 110,99 110,198 0,198", rows + others, limits: limits)
}

const in_notch = stem("N", "160,150", inches: "20", radius: 15)

const notch_tags =
  "Trees over the line, which are the adjoining owner's, can't be cut and aren't counted: N."

test "an L's cuts stop at its own density, and a tree in its notch doesn't pay for another" {
  has_neighbor = each(false, true)
  tab = preview_lot(ell_with(if has_neighbor { [in_notch] } else { [] }))
  expect tab.has_text(css(".preview"), "Lot has 30 trees on 0.75 acres, at 87.2 sq ft/acre")
  expect tab.is_visible(notch_tags) == has_neighbor
  tab.click("Load")
  expect tab.is_visible("Lot · 0.75 acres · 30 trees") and density(tab) == "87.2"
  for index, expected in ["84.3", "81.4", "81.4"] {
    cut(tab, [index + 1])
    expect density(tab) == expected
  }

  expect tab.is_visible("Cutting it would leave less than 80 sq ft to the acre.")
  tab.click("Owner's report")
  expect tab.has_text(css("#summary"), "Cut 2 of 30 trees")
  expect tab.is_visible(notch_tags) == has_neighbor
}

test "a buffer's part over the notch doesn't count" {
  stream: List<Text> = ["S,stream,220,0,,,,,,,,,", "S,stream,220,198,,,,,,,,,"]
  tab = open_lot(ell_with(stream + [in_notch], limits: "80,200,55"))
  expect tab.texts(css("#density-outside b")) == ["90.7"]
}

fn expect_thinned_ell(tab: BrowserTab) {
  expect tab.is_visible("Lot · 0.75 acres · 30 trees") and tab.count(css(".crown")) == 31
  expect density(tab) == "81.4" and cut_tags(tab) == ["1", "2"]
  tab.click("Owner's report")
  expect tab.is_visible(notch_tags)
  tab.click("Marking")
}

test "the boundary and every tree outlast Undo, a reload, and saving and loading" {
  set_time_limit(120s)
  field = open_lot(ell_with([in_notch]))
  cut(field, [1, 2])
  for control in ["Load a plot", "Save the open plot", "Use a fresh sample", "Load", "Undo"] {
    field.click(control)
  }

  expect_thinned_ell(field)
  field.reload()
  expect_thinned_ell(field)
  expect_thinned_ell(open_lot(field.downloads()[0].text(), browser: "office"))
}

test "a thousand trees within 200 corners can be loaded, marked and corrected" {
  set_time_limit(120s)

  // The north side zigzags between the last two rows of trees, so the last row is over the line.
  zigzag = List.filled_by(198, n => "{3 * (197 - n) + 40},{if n % 2 == 0 { 372 } else { 380 }}")
  corners = "-9,-9 640,-9 {zigzag[..197].join(" ")} -9,376"
  rows = List.filled_by(1000, n => {
    stem("{n}", "{n % 40 * 16},{n / 40 * 16}", quality: if n % 7 == 0 { "good" } else { "fair" })
  })

  tab = open_lot(lot(corners, rows, limits: "80,30,25"))
  for _ in 0..5 { tab.press("c") }
  expect cut_tags(tab).size == 5 and tab.count(css(".crown.over-line")) == 40
  tab.click("Correct")
  tab.type(css("#diameter"), "18.4")
  tab.click("Apply")
  expect cut_tags(tab).size == 5 and tab.has_text(css(".facts"), "18.4 in")
}

const two_trees =
  "tag,species,x,y,dbh,quality,habitat\n1,Ash,10,10,12,good,\n2,Ash,100,100,12,fair,"

const two_corners = "\n,corner,5,5,,,\n,corner,105,105,,,"

test "a plot with no corners stays an estimate after a reload, and after it's saved and loaded" {
  field = open_glade(min_density: 10)
  load(field, "Lot.csv", two_trees)
  expect field.is_visible("Lot · 0.23 acres (estimated) · 2 trees")
  field.reload()
  expect field.is_visible("Lot · 0.23 acres (estimated) · 2 trees")

  office = open_tab("/", browser: "office")
  load(office, "Lot.csv", saved_file(field))
  expect office.is_visible("Lot · 0.23 acres (estimated) · 2 trees")
  expect office.is_visible("From 6.8. The limit is 10.")
  office.click("Owner's report")
  office.set_printing(true)
  expect office.is_visible(
    "The plot is 0.23 acres (estimated). It has no corners, so its area and density are estimated from where its trees stand."
  )
}

fn expect_each_area(tab: BrowserTab, is_estimated: Bool) {
  text = tab.screen()
  after_each = text.split_text(" acres").list()[1..]
  expect not after_each.is_empty()
  for after in after_each { expect after.starts_with(" (estimated)") == is_estimated }
}

test "wherever an area is shown, it's called an estimate just when the first file had no corners" {
  set_time_limit(120s)
  is_estimated = each(true, false)
  tab = open_glade()
  load(tab, "Lot.csv", if is_estimated { two_trees } else { two_trees + two_corners })
  expect_each_area(tab, is_estimated)

  file = saved_file(tab)
  preview(tab, "Again.csv", file)
  expect_each_area(tab, is_estimated)
  expect tab.has_text(css(".preview"), "It has no corners") == is_estimated
  for control in ["Load", "Owner's report"] {
    tab.click(control)
    expect_each_area(tab, is_estimated)
  }

  tab.set_printing(true)
  expect_each_area(tab, is_estimated)
  expect tab.has_text(css(".report"), "0.23 acres")
}

test "a plot that was stored before estimates were kept counts as measured" {
  tab = open_glade()
  load(tab, "Lot.csv", two_trees)
  reload_with_json(tab, stored_json(tab).replace(`,"is_estimated":true`, ""))
  expect tab.is_visible("Lot · 0.23 acres · 2 trees")
}
