import test_tabs { css }
import ../glade { heading, open_glade, open_trees }
import ../rules/fixtures { loose, tree_at }

with test_tabs

test "the plan has north at the top, and rings the tree and the neighbor that it crowds" {
  tab = open_glade()
  tab.click("Leave")
  expect (tab.attribute(css(".ring.current"), "transform") else "").starts_with(
    "translate(500 -300)"
  )
  expect tab.texts(css(".ring-tag")) == ["1", "3"]
  expect tab.attribute(css(".plan .buffer"), "d") == "M0,-900L1000,-900"
  expect tab.attribute(css(".plan .buffer"), "stroke-width") == "500"
}

test "the gap is drawn where it would open" {
  ring = [tree_at(26, 45, :good), tree_at(74, 45), tree_at(50, 21), tree_at(50, 69)]
  tab = open_trees(ring[..] + [tree_at(50, 45)], loose)
  drawn =
    ["cx", "cy", "r"].map(name => (tab.attribute(css(".plan .gap"), name) else "").to_int() else 0)
  expect 490 <= drawn[0] <= 510 and -460 <= drawn[1] <= -440 and drawn[2] == 135
}

test "the crowns can be colored by quality, light or wind risk, which follow the cuts" {
  tab = open_glade()
  tab.click("Quality")
  expect tab.attribute(css(".crown.quality-0"), "data-index") == "0"
  tab.click("Wind risk")
  expect tab.attribute(css(".crown.wind-2"), "data-index") == "4"
  tab.click(css(".segmented button", text: "Light"))
  expect tab.count(css(`.crown.light-2[data-index="0"]`)) == 1
  tab.click("Cut")
  expect tab.count(css(`.crown.light-3[data-index="0"]`)) == 1
  expect tab.texts(css(".colors li"))[3] == "60–79%"
}

test "a tree can be found by typing, which gives no verdict" {
  tab = open_glade()
  tab.press_in("Find a tree", "c")
  tab.type("Find a tree", "5")
  tab.press("enter")
  expect heading(tab) == "Hemlock 5" and tab.is_disabled("Undo")
}
