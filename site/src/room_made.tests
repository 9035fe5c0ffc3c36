// The page says which cuts have already given room to the tree on show.
import test_tabs { BrowserTab, css, open_tab }
import ./tests/helpers/lots { lot, open_lot, stem }
import ./tests/helpers/page { cut, heading, pick }

with test_tabs

fn notice(tab: BrowserTab) -> List<Text> { tab.texts(css(".room-made")) }

test "the sample's queue says so when it comes to a tree that it has made room for" {
  set_time_limit(120s)
  tab = open_tab("/")
  var shown = List<(Text, List<Text>)>()
  while heading(tab) != "Nothing more to suggest" {
    shown.push((heading(tab), notice(tab)))
    tab.press("c")
  }

  expect shown.size == 49
  expect shown[16].0 == "Beech 110" and shown[16].1.is_empty()
  expect shown[33].0 == "Red oak 22" and shown[33].1 == ["Cutting 24 has given it room."]
  expect shown[42].0 == "Hemlock 111"
  expect shown[42].1 == ["Cutting 109, 108, 110, 113, 112 has given it room."]
}

// Tree 1 has a growing space of 17 feet, so a crown of 12 takes its light from within 29.
test "a good or favored tree of the owner's names the cuts that would take its light, in order" {
  set_time_limit(120s)
  (x, quality, mark, is_told) = each(
    (95, "good", "", true),
    (95, "good", "leave", true),
    (95, "poor", "favored", true),
    (100, "good", "", true),  // This is a line tree.
    (95, "good", "cut", false),
    (95, "fair", "", false),
    (95, "fair", "leave", false),
    (101, "good", "", false),
  )
  tab = open_lot(lot("0,0 100,100", [
    stem("1", "{x},50", quality: quality, mark: mark),
    stem("2", "85,50"),
    stem("3", "95,60"),
    stem("4", "95,40", mark: "leave"),
    stem("west", "20,50"),  // Without this, the gap limit would stop one of the cuts.
    stem("far", "95,79", mark: "cut"),
    "short,Oak,90,45,14,fair,,40,12,cut,,,",
  ]))
  pick(tab, 1)
  expect notice(tab).is_empty()
  cut(tab, [3, 2])
  tab.reload()
  pick(tab, 1)
  expect tab.count(css(".crown.felled")) == 4 + Int(mark == "cut")
  expect notice(tab).join("") == if is_told { "Cutting 3, 2 has given it room." } else { "" }
}
