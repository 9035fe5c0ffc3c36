import test_tabs { css, open_tab }
import ../rules/fixtures { loose, tree_at }
import ../tests/helpers/glade { open_glade, open_trees }

with test_tabs

test "every figure follows each cut" {
  // The buffer has the hemlock and 35% of the ground. That makes 34.504 outside, less a hair
  // since the area is rounded up.
  tab = open_glade()
  expect tab.texts(css(".scoreboard b")) == ["23.9", "34.4", "47%", "1", "0"]
  tab.click("Cut")
  expect tab.texts(css(".scoreboard b")) == ["20.5", "29.2", "62%", "1", "0"]
  tab.click("Cut")
  expect tab.texts(css("#density dd")) == ["17.1 sq ft/acre", "From 23.9. The limit is 10."]
  expect tab.texts(css("#light dd")) == ["69% on average", "47% before thinning"]
  expect tab.texts(css("#harvest dd")) == ["75 bd ft", "and 0.25 cords, from 2 trees"]
}

test "a tree that loses its only shelter is counted as at risk, and the cut one isn't" {
  tab = open_trees([tree_at(50, 50, :good), tree_at(60, 50)], loose)
  tab.click("Cut")
  expect tab.texts(css("#exposure dd")) == ["1 tree", "0 before thinning"]
}

test "a plot with no good tree says so" {
  tab = open_trees([tree_at(50, 50)], loose)
  expect tab.is_visible("No good tree is standing.")
  expect tab.is_visible("No unmarked tree is crowding a better one.")
}

test "the five figures line up, and so do their labels and their notes" {
  tab = open_tab("/")
  for width in [1366, 1200, 1024, 700] {
    tab.resize(width, 768)
    for part in ["dt", "b", "dd:last-child"] {
      tops = tab.bounding_boxes(css(".scoreboard {part}")).map(box => box.y)
      expect tops == List.filled(5, tops[0])
    }
  }
}
