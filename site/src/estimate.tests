import test_tabs { BrowserTab, css, open_tab }
import ./tests/helpers/glade { open_glade }
import ./tests/helpers/page { load, preview, reload_with_json, saved_file, stored_json }

with test_tabs

const two_trees =
  "tag,species,x,y,dbh,quality,habitat\n1,Ash,10,10,12,good,\n2,Ash,100,100,12,fair,"

const corners = "\n,corner,5,5,,,\n,corner,105,105,,,"

test "a plot with no corners stays an estimate after a reload, and after it's saved and loaded" {
  field = open_glade(min_density: 10)
  load(field, "Lot.csv", two_trees)
  expect field.is_visible("Lot · 0.23 acres (estimated) · 2 trees")
  field.reload()
  expect field.is_visible("Lot · 0.23 acres (estimated) · 2 trees")

  office = open_tab("/", browser: "office")
  load(office, "Lot.csv", saved_file(field))
  expect office.is_visible("Lot · 0.23 acres (estimated) · 2 trees")
  expect office.is_visible("From 6.8. The limit is 10.")
  office.click("Owner's report")
  office.set_printing(true)
  expect office.is_visible(
    "The plot is 0.23 acres (estimated). It has no corners, so its area and density are estimated from where its trees stand."
  )
}

fn expect_each_area(tab: BrowserTab, is_estimated: Bool) {
  text = tab.screen()
  after_each = text.split_text(" acres").list()[1..]
  expect not after_each.is_empty()
  for after in after_each { expect after.starts_with(" (estimated)") == is_estimated }
}

test "wherever an area is shown, it's called an estimate just when the first file had no corners" {
  set_time_limit(120s)
  is_estimated = each(true, false)
  tab = open_glade()
  load(tab, "Lot.csv", if is_estimated { two_trees } else { two_trees + corners })
  expect_each_area(tab, is_estimated)

  file = saved_file(tab)
  preview(tab, "Again.csv", file)
  expect_each_area(tab, is_estimated)
  expect tab.has_text(css(".preview"), "It has no corners") == is_estimated
  for control in ["Load", "Owner's report"] {
    tab.click(control)
    expect_each_area(tab, is_estimated)
  }

  tab.set_printing(true)
  expect_each_area(tab, is_estimated)
  expect tab.has_text(css(".report"), "0.23 acres")
}

test "a plot that was stored before estimates were kept counts as measured" {
  tab = open_glade()
  load(tab, "Lot.csv", two_trees)
  reload_with_json(tab, stored_json(tab).replace(`,"is_estimated":true`, ""))
  expect tab.is_visible("Lot · 0.23 acres · 2 trees")
}
