import test_tabs { BrowserTab, css, open_tab }
import ../tests/helpers/glade { open_glade }
import ../tests/helpers/lots { lot, open_lot, stem }
import ../tests/helpers/page {
  cut_tags, density, dialog_warnings, heading, pick, saved_file, store_work, stored_work,
}

with test_tabs

fn open_pair(oak: Str = "20,25", ash: Str = "33,25") -> BrowserTab {
  open_lot(lot("0,0 50,50", [
    stem("1", oak, inches: "16", quality: "good"),
    stem("2", ash, quality: "poor", species: "Ash"),
  ]))
}

// Corrects the tree on show. Each entry is a field's id and what's typed there.
fn correct(tab: BrowserTab, entries: [(Text, Text)]) {
  tab.click("Correct")
  for (id, typed) in entries { tab.type(css("#{id}"), typed) }
  tab.click("Apply")
}

fn toggle_habitat(tab: BrowserTab) {
  tab.click("Correct")
  tab.click(css("#habitat"))
  tab.click("Apply")
}

// What the form is filled in with, for the tree on show.
fn form(tab: BrowserTab) -> Text {
  tab.click("Correct")
  values = ["diameter", "height", "crown-radius", "quality"].map(id => tab.value(css("#{id}")))
  habitat = if tab.is_checked(css("#habitat")) { " habitat" } else { "" }
  tab.click("Cancel")
  "{values.join(" ")}{habitat}"
}

fn facts(tab: BrowserTab) -> Text { tab.texts(css(".facts")).join("") }

fn light(tab: BrowserTab) -> List<Text> { tab.texts(css("#light dd")) }

test "a corrected diameter changes the volume and the density, and is one step for Undo" {
  tab = open_tab("/")
  expect heading(tab) == "Red oak 106" and form(tab) == "14.8 86 12.5 fair"
  expect facts(tab) == "Fair stem · 14.8 in · 86 ft tall · 148 bd ft"
  correct(tab, [("diameter", "18.4")])
  expect heading(tab) == "Red oak 106" and tab.is_visible("Your pick")
  expect form(tab) == "18.4 86 12.5 fair"
  expect facts(tab) == "Fair stem · 18.4 in · 86 ft tall · 243 bd ft"
  expect tab.texts(css("#density dd")) == ["130.0 sq ft/acre", "From 130.0. The limit is 80."]
  expect tab.count(css(".stem :is(.cut, .leave, .favored)")) == 0
  tab.click("Undo")
  expect form(tab) == "14.8 86 12.5 fair" and density(tab) == "129.4"
  expect tab.is_visible("Next of 75 in the queue") and tab.is_disabled("Undo")
  tab.click("Redo")
  expect form(tab) == "18.4 86 12.5 fair" and density(tab) == "130.0"
  expect tab.is_visible("Your pick")
}

test "a corrected crown or height changes the neighbor's light, before thinning too" {
  tab = open_pair()
  expect heading(tab) == "Ash 2" and density(tab) == "42.9"
  expect light(tab) == ["68% on average", "68% before thinning"]
  correct(tab, [("crown-radius", "6")])
  expect light(tab) == ["77% on average", "77% before thinning"]
  tab.click("Undo")
  expect facts(tab) == "Poor stem · 14 in · 80 ft tall · 0.45 cords"
  correct(tab, [("height", "60")])
  expect light(tab) == ["80% on average", "80% before thinning"]
  expect facts(tab) == "Poor stem · 14 in · 60 ft tall · 0.34 cords"
}

test "nothing is suggested for a tree that's corrected to fair" {
  tab = open_pair()
  pick(tab, 1)
  expect facts(tab) == "Good stem · 16 in · 80 ft tall · 208 bd ft"
  correct(tab, [("quality", "fair")])
  expect facts(tab) == "Fair stem · 16 in · 80 ft tall · 177 bd ft"
  tab.click("Back to the queue")
  expect heading(tab) == "Nothing more to suggest" and tab.count(css(".finished li")) == 0
}

test "a tree that's made a habitat tree is kept, until it's corrected back" {
  tab = open_pair()
  sign = css(`.stem[data-index="1"] .habitat`)
  toggle_habitat(tab)
  expect tab.count(sign) == 1 and form(tab) == "14 80 12 poor habitat"
  tab.click("Back to the queue")
  expect tab.texts(css(".finished li")) == ["1 kept for habitat"]
  pick(tab, 2)
  toggle_habitat(tab)
  tab.click("Back to the queue")
  expect tab.count(sign) == 0 and heading(tab) == "Ash 2"
}

fn expect_fair_ash_cut(tab: BrowserTab) {
  expect tab.texts(css("#harvest dd")) == ["177 bd ft", "and 0.00 cords, from 1 tree"]
  expect tab.texts(css("#density dd")) == ["24.3 sq ft/acre", "From 48.6. The limit is 0."]
  tab.click("Owner's report")
  expect tab.texts(css(".marking-list td")).join(",")
    == "2,Cut,Ash,Fair,16.0,33.0,25.0,177,0.00,1,Favored,Oak,Good,16.0,20.0,25.0,0,0.00"
}

test "a cut tree's correction is in the harvest and the list, after a reload, and in the file" {
  set_time_limit(120s)
  tab = open_pair()
  pick(tab, 1)
  tab.click("Favor")
  tab.click("Cut")
  expect tab.texts(css("#harvest dd")) == ["0 bd ft", "and 0.45 cords, from 1 tree"]
  pick(tab, 2)
  correct(tab, [("quality", "fair"), ("diameter", "16")])
  expect_fair_ash_cut(tab)
  tab.reload()
  expect_fair_ash_cut(tab)
  expect_fair_ash_cut(open_lot(saved_file(tab), browser: "office"))
}

test "a number that a file would refuse can't be applied, and the form gives its range" {
  set_time_limit(120s)
  tab = open_pair()
  tab.reload()
  for (id, range, entries) in [
    ("diameter", "1 to 120", "0.9,120.1,big,"),
    ("height", "5 to 350", "4.9,350.1,big,"),
    ("crown-radius", "1 to 75", "0.9,75.1,big,"),
  ] {
    tab.click("Correct")
    for typed in entries.split(',') {
      tab.type(css("#{id}"), typed)
      tab.press("enter")
      expect tab.texts(css("dialog small")) == ["Enter a number from {range}."]
      expect tab.is_disabled("Apply")
    }

    tab.click("Cancel")
  }

  expect form(tab) == "14 80 12 poor" and tab.is_disabled("Undo")
}

test "the numbers are rounded to a tenth, and may be at either end of their ranges" {
  set_time_limit(120s)
  tab = open_pair()
  for (diameter, height, radius, kept) in [
    ("14.26", " 79.94 ", "11.95", "14.3 79.9 12 poor"),
    ("0.95", "5", "1", "1 5 1 poor"),
    ("120.04", "350", "75", "120 350 75 poor"),
  ] {
    correct(tab, [("diameter", diameter), ("height", height), ("crown-radius", radius)])
    expect form(tab) == kept
  }
}

test "the keys give no verdict while the form is open, wherever the focus is" {
  tab = open_pair()
  marks = css(".stem :is(.cut, .leave, .favored)")
  tab.click("Correct")
  for place in ["#diameter", "#habitat", "dialog h2"] {
    tab.click(css(place))
    for key in ["c", "l", "f"] { tab.press(key) }
  }

  tab.click("Cancel")
  expect tab.count(marks) == 0
  tab.press("c")
  expect tab.count(marks) == 1
}

test "Cancel, or Apply with nothing altered, leaves the queue, Undo and Redo as they were" {
  set_time_limit(120s)
  tab = open_pair()
  tab.reload()
  for control in ["Leave", "Undo", "Correct"] { tab.click(control) }
  (typed, control) = each(("20", "Cancel"), ("14", "Apply"), ("14.04", "Apply"))
  tab.type(css("#diameter"), typed)
  tab.click(control)
  expect tab.count(css("dialog")) == 0 and tab.is_visible("Next of 1 in the queue")
  expect tab.is_disabled("Undo") and tab.is_enabled("Redo") and form(tab) == "14 80 12 poor"
}

test "a tree over the line can be corrected, and still isn't counted" {
  tab = open_pair(oak: "45,25", ash: "58,25")
  expect light(tab)[0] == "68% on average" and density(tab) == "24.3"
  pick(tab, 2)
  correct(tab, [("diameter", "20"), ("height", "60")])
  expect light(tab)[0] == "80% on average" and density(tab) == "24.3"
  expect facts(tab) == "Poor stem · 20 in · 60 ft tall"
}

test "a cut tree that's made a habitat tree loses its cut, and only Undo brings that back" {
  set_time_limit(120s)
  tab = open_glade()
  for control in ["Cut", "Cut"] { tab.click(control) }
  before = stored_work(tab)
  pick(tab, 2)
  tab.click("Correct")
  expect dialog_warnings(tab).is_empty()
  tab.click(css("#habitat"))
  expect dialog_warnings(tab) == ["This correction takes back 1 cut: 2."]
  tab.click("Apply")
  expect cut_tags(tab) == ["3"] and heading(tab) == "Red maple 2" and tab.is_disabled("Cut")
  toggle_habitat(tab)
  expect cut_tags(tab) == ["3"] and tab.is_enabled("Cut")
  tab.click("Undo")
  tab.click("Undo")
  expect cut_tags(tab) == ["2", "3"] and stored_work(tab).is_same_as(before)
}

test "a correction that thins the plot, opens a gap or reaches the line names the cut that it costs" {
  set_time_limit(120s)

  // The three stems give a density of 55.8. The ash is 8.4 inches from the boundary.
  (limits, place, id, allowed, forbidden) = each(
    ("37,200,25", 1, "diameter", "14", "13.9"),
    ("0,10,25", 1, "crown-radius", "20", "5"),
    ("0,200,25", 2, "diameter", "16.7", "16.8"),
  )
  trees = [
    stem("1", "5,25", radius: 20),
    stem("2", "0.7,25", species: "Ash", mark: "cut"),
    stem("3", "45,25"),
  ]
  tab = open_lot(lot("0,0 50,50", trees, limits: limits))
  pick(tab, place)
  tab.click("Correct")
  tab.type(css("#{id}"), allowed)
  expect dialog_warnings(tab).is_empty()
  tab.type(css("#{id}"), forbidden)
  expect dialog_warnings(tab) == ["This correction takes back 1 cut: 2."]
  tab.click("Apply")
  expect cut_tags(tab).is_empty() and stored_work(tab).marks.is_empty()
  tab.click("Undo")
  expect cut_tags(tab) == ["2"]
}

test "a stored cut that was taken back isn't made when its tree is corrected" {
  tab = open_glade()
  var work = stored_work(tab)
  work.marks[3] = :cut
  store_work(tab, work)
  pick(tab, 4)
  toggle_habitat(tab)
  expect cut_tags(tab).is_empty() and tab.is_enabled("Cut")
  tab.click("Undo")
  expect tab.count(css(".taken-back")) == 1
}

test "the form fits a small phone, with a long name and a cut to take back" {
  tab = open_lot(lot("0,0 50,50", [
    stem("1", "20,25"),
    stem("NW-1000", "33,25", species: "Northern white-cedar", mark: "cut"),
  ]))
  tab.resize(320, 640)
  pick(tab, 2)
  expect not tab.overflows_horizontally(css("html, .docket"))
  tab.click("Correct")
  tab.click(css("#habitat"))
  expect dialog_warnings(tab).size == 1 and not tab.overflows_horizontally(css("dialog"))
  for box in tab.bounding_boxes(css("dialog :is(h2, input, select, button)")) {
    expect 0.0 <= box.x and box.x + box.width <= 320.0
    expect 0.0 <= box.y and box.y + box.height <= 640.0
  }
}
