// An oak and an ash stand over a hundred small beeches.
import test_tabs { BrowserTab, css, open_tab }
import ./rules/fixtures { numbered, square_plot, tree_at }
import ./rules/plot { Diameter, Limits }
import ./rules/work { Work }
import ./tests/helpers/page {
  cut_tags, forecast_gap, heading, open_work, pick, preview, reload_with_json, stored_json,
}

with test_tabs

const ash = 2
const beech_at_25_25 = 25
const refusal = "Cutting it would open a gap more than 30 ft across."

fn open_wood(beech_diameter: Diameter) -> BrowserTab {
  canopy = [
    tree_at(50, 50, :good, inches: 16, height: 80, radius: 12, species: "Oak"),
    tree_at(65, 50, :poor, inches: 14, height: 80, radius: 12, species: "Ash"),
  ]
  beeches = List.filled_by(100, n => {
    var beech = tree_at(5 + n / 10 * 10, 5 + n % 10 * 10, height: 15, radius: 4, species: "Beech")
    beech.diameter = beech_diameter
    beech
  })

  plot = square_plot(numbered(canopy[..] + beeches))
  open_work(Work { plot: Frozen.of(plot), limits: Limits { min_density: 0, max_gap_feet: 30 } })
}

test "saplings don't close the gap that a canopy tree would leave" {
  tab = open_wood(each(20, 49))
  expect heading(tab) != "Ash 2"
  pick(tab, ash)
  expect tab.is_disabled("Cut") and tab.is_visible(refusal)

  // The plot's eastern corners are 58.7 feet from the oak's crown.
  expect forecast_gap(tab) == "a gap of 118 ft"
  tab.press("c")
  expect tab.count(css(".crown.felled")) == 0
}

test "saplings do close the gap that another sapling would leave" {
  tab = open_wood(20)
  pick(tab, beech_at_25_25)
  expect forecast_gap(tab) == "a gap of 12 ft"
  tab.click("Cut")
  expect cut_tags(tab) == ["25"]
}

test "a tree of just the canopy diameter closes a gap" {
  tab = open_wood(50)
  expect heading(tab) == "Ash 2" and forecast_gap(tab) == "a gap of 7 ft"
}

fn type_canopy_diameter(tab: BrowserTab, inches: Str) {
  tab.click("Limits")
  tab.type(css("#canopy-diameter"), inches)
}

test "the canopy diameter is set, saved, previewed, reported and undone" {
  set_time_limit(120s)
  field = open_wood(20)
  type_canopy_diameter(field, "2")
  field.click("Apply")
  expect heading(field) == "Ash 2"
  for control in ["Cut", "Load a plot", "Save the open plot"] { field.click(control) }

  office = open_tab("/", browser: "office")
  preview(office, "Wood.csv", field.downloads()[0].text())
  expect office.has_text(css(".preview"), "a canopy diameter of 2 in.")
  office.click("Load")
  expect cut_tags(office) == ["2"]

  type_canopy_diameter(office, "3")
  expect office.is_visible("These limits take back 1 cut: 2.")
  office.click("Apply")
  expect office.count(css(".crown.felled")) == 0
  office.click("Undo")
  office.click("Owner's report")
  expect cut_tags(office) == ["2"]
  expect office.has_text(css("#summary"), "Trees of 2 in or more are the canopy")
}

test "the form refuses a canopy diameter that isn't a whole number from 1 to 12" {
  tab = open_wood(20)
  tab.click("Limits")
  expect tab.value(css("#canopy-diameter")) == "5"
  for typed in ["0", "13", "2.5", ""] {
    tab.type(css("#canopy-diameter"), typed)
    tab.click("Apply")
    expect tab.count(css("dialog")) == 1
  }

  tab.click("Cancel")
  expect tab.is_disabled("Undo")
}

test "work that was stored with only three limits takes 5 inches, and names the cut that loses" {
  tab = open_wood(20)
  older = stored_json(tab).cut_text(`"limits"`).0
    + `"limits":{"min_density":0,"max_gap_feet":30,"buffer_feet":25},"marks":[[1,"cut"],[24,"cut"]]}`
  reload_with_json(tab, older)
  expect tab.has_text(css(".taken-back"), "taken back: 2.")
  expect cut_tags(tab) == ["25"]
  tab.click("Limits")
  expect tab.value(css("#canopy-diameter")) == "5"
}
