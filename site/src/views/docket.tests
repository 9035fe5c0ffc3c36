import test_tabs { BrowserTab, css, open_tab }
import ../tests/helpers/glade { open_glade }
import ../tests/helpers/lots { lot, open_lot, stem }
import ../tests/helpers/page { cut, heading, pick }

with test_tabs

test "the queue goes from the worst rival down, past the habitat tree and the buffer" {
  tab = open_glade()
  expect heading(tab) == "Red maple 2" and tab.is_visible("Next of 2 in the queue")
  expect tab.texts(css(".facts")) == ["Poor stem · 12 in · 60 ft tall · 0.25 cords"]
  expect tab.texts(css(".reason")) == ["It crowds Red oak 1, a good 16-inch tree."]
  tab.click("Cut")
  expect heading(tab) == "Beech 3"
  expect tab.attribute(css(".crown.felled"), "data-index") == "1"
  tab.click("Leave")
  expect heading(tab) == "Nothing more to suggest"
  expect tab.texts(css(".finished li")) == ["1 kept for habitat", "1 in a stream buffer"]
  expect tab.count(css(".stem .cut")) == 1 and tab.count(css(".stem .leave")) == 1
}

test "the queue stops at the density" {
  tab = open_glade(min_density: 18)
  tab.click("Cut")
  expect tab.texts(css(".finished li")).last() == "1 needed to keep the density"
  pick(tab, 3)
  expect tab.is_disabled("Cut")
  expect tab.is_visible(
    "Cutting it would leave less than 18 sq ft to the acre over the whole plot."
  )
}

test "a picked tree can't be cut against a limit, and the page says why" {
  tab = open_glade(max_gap_feet: 30)
  (place, why) = each(
    (2, "Cutting it would open a gap more than 30 ft across."),
    (4, "This is a habitat tree, so it can't be cut."),
    (5, "It's within 25 ft of a stream, so it can't be cut."),
  )
  expect heading(tab) == "Nothing more to suggest"
  pick(tab, place)
  expect tab.is_disabled("Cut") and tab.is_visible(why)
}

test "a favored tree is given room too" {
  tab = open_glade()
  tab.click("Favor")
  expect heading(tab) == "Red oak 1"
  expect tab.texts(css(".reason")) == ["It crowds Red maple 2, a favored 12-inch tree."]
}

test "a verdict outlasts a reload, and clearing it puts the tree back in the queue" {
  tab = open_glade()
  tab.click("Cut")
  tab.reload()
  pick(tab, 2)
  expect tab.is_visible("It's marked for cutting, so it competes with no one.")
  tab.click("Back to the queue")
  expect heading(tab) == "Beech 3"
  pick(tab, 2)
  tab.click("Clear the mark")
  expect heading(tab) == "Red maple 2" and tab.count(css(".felled")) == 0
}

test "a double click judges one tree" {
  tab = open_glade()
  tab.double_click("Cut")
  expect heading(tab) == "Beech 3"
}

// A page test can't click more than twice in a row. A key's click has a count of 0.
test "of any run of quick clicks, only the first judges a tree" {
  clicks = List.filled_by(each(1..=6), n => PointerEvent { click_count: n + 1 })
  expect clicks.count(click => not is_repeat(click)) == 1
  expect not is_repeat(PointerEvent { click_count: 0 })
}

fn room_notice(tab: BrowserTab) -> List<Text> { tab.texts(css(".room-made")) }

test "the sample's queue says so when it comes to a tree that it has made room for" {
  set_time_limit(120s)
  tab = open_tab("/")
  var shown = List<(Text, List<Text>)>()
  while heading(tab) != "Nothing more to suggest" {
    shown.push((heading(tab), room_notice(tab)))
    tab.press("c")
  }

  expect shown.size == 49
  expect shown[16].0 == "Beech 110" and shown[16].1.is_empty()
  expect shown[33].0 == "Red oak 22" and shown[33].1 == ["Cutting 24 has given it room."]
  expect shown[42].0 == "Hemlock 111"
  expect shown[42].1 == ["Cutting 109, 108, 110, 113, 112 has given it room."]
}

// Tree 1 has a growing space of 17 feet, so a crown of 12 takes its light from within 29.
test "a good or favored tree of the owner's names the cuts that would take its light, in order" {
  set_time_limit(120s)
  (x, quality, mark, is_told) = each(
    (95, "good", "", true),
    (95, "good", "leave", true),
    (95, "poor", "favored", true),
    (100, "good", "", true),  // This is a line tree.
    (95, "good", "cut", false),
    (95, "fair", "", false),
    (95, "fair", "leave", false),
    (101, "good", "", false),
  )
  tab = open_lot(lot("0,0 100,100", [
    stem("1", "{x},50", quality: quality, mark: mark),
    stem("2", "85,50"),
    stem("3", "95,60"),
    stem("4", "95,40", mark: "leave"),
    stem("west", "20,50"),  // Without this, the gap limit would stop one of the cuts.
    stem("far", "95,79", mark: "cut"),
    "short,Oak,90,45,14,fair,,40,12,cut,,,",
  ]))
  pick(tab, 1)
  expect room_notice(tab).is_empty()
  cut(tab, [3, 2])
  tab.reload()
  pick(tab, 1)
  expect tab.count(css(".crown.felled")) == 4 + Int(mark == "cut")
  expect room_notice(tab).join("") == if is_told { "Cutting 3, 2 has given it room." } else { "" }
}

test "a conifer is known by its English name, so under a code or a Latin name it's cordwood" {
  (species, volume) =
    each(("White pine", "69 bd ft"), ("WP", "0.23 cords"), ("Pinus strobus", "0.23 cords"))
  pine = stem("1", "50,50", inches: "10", quality: "good", species: species)
  tab = open_lot(lot("0,0 100,100", [pine]))
  pick(tab, 1)
  expect tab.texts(css(".facts")) == ["Good stem · 10 in · 80 ft tall · {volume}"]
}
