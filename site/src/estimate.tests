import test_tabs { BrowserTab, css, open_tab }
import ./glade { drop, open_glade }

with test_tabs

const two_trees =
  "tag,species,x,y,dbh,quality,habitat\n1,Ash,10,10,12,good,\n2,Ash,100,100,12,fair,"

const corners = "\n,corner,5,5,,,\n,corner,105,105,,,"

fn load(tab: BrowserTab, text: Str) {
  tab.click("Load a plot")
  drop(tab, "Lot.csv", text)
  tab.click("Load")
}

fn saved_file(tab: BrowserTab) -> Text {
  for control in ["Load a plot", "Save the open plot", "Cancel"] { tab.click(control) }
  tab.downloads()[0].text()
}

test "a plot with no corners stays an estimate after a reload, and after it's saved and loaded" {
  field = open_glade(min_density: 10)
  load(field, two_trees)
  expect field.is_visible("Lot · 0.23 acres (estimated) · 2 trees")
  field.reload()
  expect field.is_visible("Lot · 0.23 acres (estimated) · 2 trees")

  office = open_tab("/", browser: "office")
  load(office, saved_file(field))
  expect office.is_visible("Lot · 0.23 acres (estimated) · 2 trees")
  expect office.is_visible("From 6.8. The limit is 10.")
  office.click("Owner's report")
  office.set_printing(true)
  expect office.is_visible(
    "The plot is 0.23 acres (estimated). It has no corners, so its area and density are estimated from where its trees stand."
  )
}
