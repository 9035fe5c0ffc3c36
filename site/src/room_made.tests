// The page says which cuts have already given room to the tree on show.
import test_tabs { BrowserTab, css, open_tab }
import ./glade { heading }

with test_tabs

fn notice(tab: BrowserTab) -> List<Text> { tab.texts(css(".room-made")) }

test "the sample's queue says so when it comes to a tree that it has made room for" {
  set_time_limit(120s)
  tab = open_tab("/")
  var shown = List<(Text, List<Text>)>()
  while heading(tab) != "Nothing more to suggest" {
    shown.push((heading(tab), notice(tab)))
    tab.press("c")
  }

  expect shown.size == 49
  expect shown[16].0 == "Beech 110" and shown[16].1.is_empty()
  expect shown[33].0 == "Red oak 22" and shown[33].1 == ["Cutting 24 has given it room."]
  expect shown[42].0 == "Hemlock 111"
  expect shown[42].1 == ["Cutting 109, 108, 110, 113, 112 has given it room."]
}
