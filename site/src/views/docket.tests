import test_tabs { css }
import ../tests/helpers/glade { open_glade }
import ../tests/helpers/page { heading, pick }

with test_tabs

test "the queue goes from the worst rival down, past the habitat tree and the buffer" {
  tab = open_glade()
  expect heading(tab) == "Red maple 2" and tab.is_visible("Next of 2 in the queue")
  expect tab.texts(css(".facts")) == ["Poor stem · 12 in · 60 ft tall · 0.25 cords"]
  expect tab.texts(css(".reason")) == ["It crowds Red oak 1, a good 16-inch tree."]
  tab.click("Cut")
  expect heading(tab) == "Beech 3"
  expect tab.attribute(css(".crown.felled"), "data-index") == "1"
  tab.click("Leave")
  expect heading(tab) == "Nothing more to suggest"
  expect tab.texts(css(".finished li")) == ["1 kept for habitat", "1 in a stream buffer"]
  expect tab.count(css(".stem .cut")) == 1 and tab.count(css(".stem .leave")) == 1
}

test "the queue stops at the density" {
  tab = open_glade(min_density: 18)
  tab.click("Cut")
  expect tab.texts(css(".finished li")).last() == "1 needed to keep the density"
  pick(tab, 3)
  expect tab.is_disabled("Cut")
  expect tab.is_visible(
    "Cutting it would leave less than 18 sq ft to the acre over the whole plot."
  )
}

test "a picked tree can't be cut against a limit, and the page says why" {
  tab = open_glade(max_gap_feet: 30)
  (place, why) = each(
    (2, "Cutting it would open a gap more than 30 ft across."),
    (4, "This is a habitat tree, so it can't be cut."),
    (5, "It's within 25 ft of a stream, so it can't be cut."),
  )
  expect heading(tab) == "Nothing more to suggest"
  pick(tab, place)
  expect tab.is_disabled("Cut") and tab.is_visible(why)
}

test "a favored tree is given room too" {
  tab = open_glade()
  tab.click("Favor")
  expect heading(tab) == "Red oak 1"
  expect tab.texts(css(".reason")) == ["It crowds Red maple 2, a favored 12-inch tree."]
}

test "a verdict outlasts a reload, and clearing it puts the tree back in the queue" {
  tab = open_glade()
  tab.click("Cut")
  tab.reload()
  pick(tab, 2)
  expect tab.is_visible("It's marked for cutting, so it competes with no one.")
  tab.click("Back to the queue")
  expect heading(tab) == "Beech 3"
  pick(tab, 2)
  tab.click("Clear the mark")
  expect heading(tab) == "Red maple 2" and tab.count(css(".felled")) == 0
}

test "a double click judges one tree" {
  tab = open_glade()
  tab.double_click("Cut")
  expect heading(tab) == "Beech 3"
}

// A page test can't click more than twice in a row. A key's click has a count of 0.
test "of any run of quick clicks, only the first judges a tree" {
  clicks = List.filled_by(each(1..=6), n => PointerEvent { click_count: n + 1 })
  expect clicks.count(click => not is_repeat(click)) == 1
  expect not is_repeat(PointerEvent { click_count: 0 })
}
