import test_tabs { css, open_tab }
import ./tests/helpers/lots { diamond, lot, open_lot, preview_lot, stem }
import ./tests/helpers/page { cut_tags, density, heading, pick, reload_with_json }

with test_tabs

const refusal = "This is a line tree, which belongs to both owners, so it can't be cut."

fn with_large_oak(place: Str, habitat: Str = "", mark: Str = "") -> Text {
  lot(diamond, [
    stem("1", "100,100", inches: "16"),
    stem("2", place, inches: "24", habitat: habitat, mark: mark),
  ])
}

test "a line tree counts, and may be favored but not cut, even if there's another reason" {
  (place, habitat) = each(("50,50", ""), ("50.7,50.7", ""), ("50.7,50.7", "yes"))
  tab = open_lot(with_large_oak(place, habitat: habitat))
  expect density(tab) == "9.8"
  pick(tab, 2)
  expect tab.is_disabled("Cut") and tab.is_enabled("Leave") and tab.is_visible(refusal)
  tab.press("c")
  tab.click("Favor")
  expect cut_tags(tab) == [] and tab.count(css(".stem .favored")) == 1
}

test "a stem that just clears the boundary may be cut" {
  tab = open_lot(with_large_oak("50.8,50.7"))
  pick(tab, 2)
  tab.click("Cut")
  expect cut_tags(tab) == ["2"]
}

test "a line tree is given room, and has to stay however it crowds another" {
  tab = open_lot(lot("0,0 50,50", [
    stem("1", "50,25", quality: "good"),
    stem("2", "40,25", quality: "good"),
  ]))
  expect heading(tab) == "Oak 2" and tab.is_visible("Next of 1 in the queue")
  tab.click("Leave")
  expect tab.texts(css(".finished li")) == ["1 on the line, and shared with the adjoining owner"]
}

test "a file's cut of a line tree is taken back and named" {
  tab = preview_lot(with_large_oak("50,50", mark: "cut"))
  tags: List<Text> = ["Line trees, which belong to both owners and can't be cut: 2."]
  expect tab.is_visible("Its limits take back 1 of its cuts: 2.")
  expect tab.texts(css(".on-line-tags, .over-line-tags")) == tags
  tab.click("Load")
  expect cut_tags(tab) == []
  tab.click("Owner's report")
  tab.set_printing(true)
  expect tab.texts(css(".on-line-tags, .over-line-tags")) == tags
}

test "work that was stored before there were boundaries loses its cut of a line tree, and names it" {
  trees = [("1", 100, 100), ("2", 250, 250), ("3", 495, 250)].map(
    ((tag, x, y)) => `{"tag":"`
      + tag
      + `","species":"Oak","position":{"x":`
      + "{x}"
      + `,"y":`
      + "{y}"
      + `},"diameter":160,"height":800,"crown_radius":120,"quality":"fair","is_habitat":false}`
  )
  stored = `{"plot":{"name":"Lot","bounds":{"west":0,"south":0,"east":500,"north":500},"trees":[`
    + trees.join(",")
    + `],"streams":[],"is_estimated":false},`
    + `"limits":{"min_density":0,"max_gap_feet":200,"buffer_feet":25,"min_canopy_inches":5},`
    + `"marks":[[1,"cut"],[2,"cut"]]}`
  tab = open_tab("/")
  reload_with_json(tab, stored)
  expect cut_tags(tab) == ["2"]
  expect tab.has_text(css(".taken-back"), "taken back: 3. Check for paint on each. A line tree")
}
