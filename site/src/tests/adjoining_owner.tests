// Line trees, which belong to both owners, and trees over the line, which are the neighbor's.
import test_tabs { css, open_tab }
import ./helpers/lots { diamond, lot, open_lot, preview_lot, stem }
import ./helpers/page { cut_tags, density, heading, pick, reload_with_json }

with test_tabs

const refusal = "This is a line tree, which belongs to both owners, so it can't be cut."

fn with_large_oak(place: Str, habitat: Str = "", mark: Str = "") -> Text {
  lot(diamond, [
    stem("1", "100,100", inches: "16"),
    stem("2", place, inches: "24", habitat: habitat, mark: mark),
  ])
}

test "a line tree counts, and may be favored but not cut, even if there's another reason" {
  (place, habitat) = each(("50,50", ""), ("50.7,50.7", ""), ("50.7,50.7", "yes"))
  tab = open_lot(with_large_oak(place, habitat: habitat))
  expect density(tab) == "9.8"
  pick(tab, 2)
  expect tab.is_disabled("Cut") and tab.is_enabled("Leave") and tab.is_visible(refusal)
  tab.press("c")
  tab.click("Favor")
  expect cut_tags(tab) == [] and tab.count(css(".stem .favored")) == 1
}

test "a stem that just clears the boundary may be cut" {
  tab = open_lot(with_large_oak("50.8,50.7"))
  pick(tab, 2)
  tab.click("Cut")
  expect cut_tags(tab) == ["2"]
}

test "a line tree is given room, and has to stay however it crowds another" {
  tab = open_lot(lot("0,0 50,50", [
    stem("1", "50,25", quality: "good"),
    stem("2", "40,25", quality: "good"),
  ]))
  expect heading(tab) == "Oak 2" and tab.is_visible("Next of 1 in the queue")
  tab.click("Leave")
  expect tab.texts(css(".finished li")) == ["1 on the line, and shared with the adjoining owner"]
}

test "a file's cut of a line tree is taken back and named" {
  tab = preview_lot(with_large_oak("50,50", mark: "cut"))
  tags: List<Text> = ["Line trees, which belong to both owners and can't be cut: 2."]
  expect tab.is_visible("Its limits take back 1 of its cuts: 2.")
  expect tab.texts(css(".on-line-tags, .over-line-tags")) == tags
  tab.click("Load")
  expect cut_tags(tab) == []
  tab.click("Owner's report")
  tab.set_printing(true)
  expect tab.texts(css(".on-line-tags, .over-line-tags")) == tags
}

test "work that was stored before there were boundaries loses its cut of a line tree, and names it" {
  trees = [("1", 100, 100), ("2", 250, 250), ("3", 495, 250)].map(
    ((tag, x, y)) => `{"tag":"`
      + tag
      + `","species":"Oak","position":{"x":`
      + "{x}"
      + `,"y":`
      + "{y}"
      + `},"diameter":160,"height":800,"crown_radius":120,"quality":"fair","is_habitat":false}`
  )
  stored = `{"plot":{"name":"Lot","bounds":{"west":0,"south":0,"east":500,"north":500},"trees":[`
    + trees.join(",")
    + `],"streams":[],"is_estimated":false},`
    + `"limits":{"min_density":0,"max_gap_feet":200,"buffer_feet":25,"min_canopy_inches":5},`
    + `"marks":[[1,"cut"],[2,"cut"]]}`
  tab = open_tab("/")
  reload_with_json(tab, stored)
  expect cut_tags(tab) == ["2"]
  expect tab.has_text(css(".taken-back"), "taken back: 3. Check for paint on each. A line tree")
}

fn oak_at(place: Str) -> Text { stem("1", place, inches: "16", quality: "good") }

fn ash_at(place: Str, mark: Str = "") -> Text {
  stem("2", place, quality: "poor", species: "Ash", mark: mark)
}

test "the adjoining owner's ash takes the oak's light, and is in none of the figures" {
  has_ash = each(true, false)
  tab = open_lot(
    lot("0,0 50,50", if has_ash { [oak_at("45,25"), ash_at("58,25")] } else { [oak_at("45,25")] })
  )
  expect tab.is_visible("Lot · 0.06 acres · 1 tree") and density(tab) == "24.3"
  expect tab.texts(css("#light b")) == [if has_ash { "68%" } else { "100%" }]
  expect heading(tab) == "Nothing more to suggest" and tab.count(css(".finished li")) == 0
  expect tab.is_visible("That leaves out the trees over the line.") == has_ash
  tab.click("Owner's report")
  expect tab.texts(css(".species-mix td")) == ["Oak", "100%", "100%", "1", "0", "0", "0.00"]
}

test "a tree over the line takes no mark by a button or a key, and picking it says why" {
  tab = open_lot(lot("0,0 50,50", [oak_at("45,25"), ash_at("58,25")]))
  tab.reload()
  pick(tab, 2)
  for key in ["c", "l", "f"] { tab.press(key) }
  for control in ["Cut", "Leave", "Favor", "Undo"] { expect tab.is_disabled(control) }
  expect heading(tab) == "Ash 2" and tab.count(css(".forecast, .plan .gap")) == 0
  expect tab.is_visible(
    "It's over the line, so it's the adjoining owner's, and can't be cut, left or favored."
  )
}

test "a file's mark on a tree over the line is dropped, and named once" {
  tab = preview_lot(lot("0,0 50,50", [
    oak_at("45,25"),
    ash_at("58,25", mark: each("cut", "leave", "favored")),
  ]))
  expect tab.texts(css(".preview .alert"))
      .filter(it => not it.starts_with("Its limits take the place"))
    == ["A tree over the line takes no mark, so these trees' marks are dropped: 2."]
  tab.click("Load")
  expect tab.texts(css("#harvest dd")) == ["0 bd ft", "and 0.00 cords, from 0 trees"]
  expect tab.count(css(".stem :is(.cut, .leave, .favored), .taken-back")) == 0
}

test "nothing is suggested for a good tree over the line, but the forecast lists it" {
  tab = open_lot(lot("0,0 50,50", [oak_at("58,25"), ash_at("45,25")]))
  expect heading(tab) == "Nothing more to suggest" and tab.is_visible("No good tree is standing.")
  pick(tab, 2)
  expect tab.texts(css(".neighbors td"))[..2] == ["Oak 1 over the line", "68 → 100%"]
}

test "a tree more than 100 feet over the line is refused by its tag" {
  expect preview_lot(lot("0,0 50,50", [oak_at("45,25"), ash_at("150,25")])).is_enabled("Load")
  tab = preview_lot(lot("0,0 50,50", [oak_at("45,25"), ash_at("150.1,25")]))
  expect tab.has_text(css(".problems"), "Tree 2 is more than 100 feet") and tab.is_disabled("Load")
}

test "a stem that the boundary touches is over the line if its center is" {
  tab = open_lot(lot(diamond, [oak_at("100,100"), stem("2", "49.3,49.3", inches: "24")]))
  pick(tab, 2)
  expect density(tab) == "3.0" and tab.is_disabled("Favor")
}

test "the sample has neither kind of tree" {
  tab = open_tab("/")
  expect heading(tab) == "Red oak 106" and tab.is_visible("Next of 75 in the queue")
  expect tab.texts(css(".scoreboard b")) == ["129.4", "134.1", "41%", "0", "0"]
  tab.click("Owner's report")
  expect tab.count(css(".on-line-tags, .over-line-tags")) == 0
}
