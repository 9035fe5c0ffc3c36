import test_tabs { css }
import ./tests/helpers/lots { diamond, lot, open_lot, preview_lot, stem }
import ./tests/helpers/page { density, heading, pick }

with test_tabs

fn oak_at(place: Str) -> Text { stem("1", place, inches: "16", quality: "good") }

fn ash_at(place: Str, mark: Str = "") -> Text {
  stem("2", place, quality: "poor", species: "Ash", mark: mark)
}

test "the adjoining owner's ash takes the oak's light, and is in none of the figures" {
  has_ash = each(true, false)
  tab = open_lot(
    lot("0,0 50,50", if has_ash { [oak_at("45,25"), ash_at("58,25")] } else { [oak_at("45,25")] })
  )
  expect tab.is_visible("Lot · 0.06 acres · 1 tree") and density(tab) == "24.3"
  expect tab.texts(css("#light b")) == [if has_ash { "68%" } else { "100%" }]
  expect heading(tab) == "Nothing more to suggest" and tab.count(css(".finished li")) == 0
  expect tab.is_visible("That leaves out the trees over the line.") == has_ash
  tab.click("Owner's report")
  expect tab.texts(css(".species-mix td")) == ["Oak", "100%", "100%", "1", "0", "0", "0.00"]
}

test "a tree over the line takes no mark by a button or a key, and picking it says why" {
  tab = open_lot(lot("0,0 50,50", [oak_at("45,25"), ash_at("58,25")]))
  tab.reload()
  pick(tab, 2)
  for key in ["c", "l", "f"] { tab.press(key) }
  for control in ["Cut", "Leave", "Favor", "Undo"] { expect tab.is_disabled(control) }
  expect heading(tab) == "Ash 2" and tab.count(css(".forecast, .plan .gap")) == 0
  expect tab.is_visible(
    "It's over the line, so it's the adjoining owner's, and can't be cut, left or favored."
  )
}

test "a file's mark on a tree over the line is dropped, and named once" {
  tab = preview_lot(lot("0,0 50,50", [
    oak_at("45,25"),
    ash_at("58,25", mark: each("cut", "leave", "favored")),
  ]))
  expect tab.texts(css(".preview .alert"))
      .filter(it => not it.starts_with("Its limits take the place"))
    == ["A tree over the line takes no mark, so these trees' marks are dropped: 2."]
  tab.click("Load")
  expect tab.texts(css("#harvest dd")) == ["0 bd ft", "and 0.00 cords, from 0 trees"]
  expect tab.count(css(".stem :is(.cut, .leave, .favored), .taken-back")) == 0
}

test "nothing is suggested for a good tree over the line, but the forecast lists it" {
  tab = open_lot(lot("0,0 50,50", [oak_at("58,25"), ash_at("45,25")]))
  expect heading(tab) == "Nothing more to suggest" and tab.is_visible("No good tree is standing.")
  pick(tab, 2)
  expect tab.texts(css(".neighbors td"))[..2] == ["Oak 1 over the line", "68 → 100%"]
}

test "a tree more than 100 feet over the line is refused by its tag" {
  expect preview_lot(lot("0,0 50,50", [oak_at("45,25"), ash_at("150,25")])).is_enabled("Load")
  tab = preview_lot(lot("0,0 50,50", [oak_at("45,25"), ash_at("150.1,25")]))
  expect tab.has_text(css(".problems"), "Tree 2 is more than 100 feet") and tab.is_disabled("Load")
}

test "a stem that the boundary touches is over the line if its center is" {
  tab = open_lot(lot(diamond, [oak_at("100,100"), stem("2", "49.3,49.3", inches: "24")]))
  pick(tab, 2)
  expect density(tab) == "3.0" and tab.is_disabled("Favor")
}
