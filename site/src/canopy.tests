// An oak and an ash stand over a hundred small beeches.
import test_tabs { BrowserTab, css }
import ./glade { heading, open_work, pick }
import ./rules/fixtures { square_plot, tree_at }
import ./rules/plot { Diameter, Limits }
import ./rules/work { Work }

with test_tabs

const ash = 2
const beech_at_25_25 = 25
const refusal = "Cutting it would open a gap more than 30 ft across."

fn open_wood(beech_diameter: Diameter) -> BrowserTab {
  canopy = [
    tree_at(50, 50, :good, inches: 16, height: 80, radius: 12, species: "Oak"),
    tree_at(65, 50, :poor, inches: 14, height: 80, radius: 12, species: "Ash"),
  ]
  beeches = List.filled_by(100, n => {
    var beech = tree_at(5 + n / 10 * 10, 5 + n % 10 * 10, height: 15, radius: 4, species: "Beech")
    beech.diameter = beech_diameter
    beech
  })

  var plot = square_plot(canopy[..] + beeches)
  for index in 0..plot.trees.size { plot.trees[index].tag = "{index + 1}" }
  open_work(Work { plot: Frozen.of(plot), limits: Limits { min_density: 0, max_gap_feet: 30 } })
}

fn forecast_gap(tab: BrowserTab) -> Text? { tab.texts(css(".forecast p b")).last() }

test "saplings don't close the gap that a canopy tree would leave" {
  tab = open_wood(each(20, 49))
  expect heading(tab) != "Ash 2"
  pick(tab, ash)
  expect tab.is_disabled("Cut") and tab.is_visible(refusal)

  // The plot's eastern corners are 58.7 feet from the oak's crown.
  expect forecast_gap(tab) == "a gap of 118 ft"
  tab.press("c")
  expect tab.count(css(".crown.felled")) == 0
}

test "saplings do close the gap that another sapling would leave" {
  tab = open_wood(20)
  pick(tab, beech_at_25_25)
  expect forecast_gap(tab) == "a gap of 12 ft"
  tab.click("Cut")
  expect tab.texts(css(".plan .tag")) == ["25"]
}

test "a tree of just the canopy diameter closes a gap" {
  tab = open_wood(50)
  expect heading(tab) == "Ash 2" and forecast_gap(tab) == "a gap of 7 ft"
}
