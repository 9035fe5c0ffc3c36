import test_tabs { BoundingBox, becomes_true, css, open_tab }
import ../rules/fixtures { loose, tree_at }
import ../tests/helpers/glade { open_glade, open_trees }
import ../tests/helpers/lots { diamond, lot, open_lot, stem }
import ../tests/helpers/page { heading }

with test_tabs

test "the plan has north at the top, and rings the tree and the neighbor that it crowds" {
  tab = open_glade()
  tab.click("Leave")
  expect (tab.attribute(css(".ring.current"), "transform") else "").starts_with(
    "translate(500 -300)"
  )
  expect tab.texts(css(".ring-tag")) == ["1", "3"]
  expect tab.attribute(css(".plan .buffer"), "d") == "M0,-900L1000,-900"
  expect tab.attribute(css(".plan .buffer"), "stroke-width") == "500"
}

test "the gap is drawn where it would open" {
  ring = [tree_at(26, 45, :good), tree_at(74, 45), tree_at(50, 21), tree_at(50, 69)]
  tab = open_trees(ring[..] + [tree_at(50, 45)], loose)
  drawn =
    ["cx", "cy", "r"].map(name => (tab.attribute(css(".plan .gap"), name) else "").to_int() else 0)
  expect 490 <= drawn[0] <= 510 and -460 <= drawn[1] <= -440 and drawn[2] == 135
}

test "the crowns can be colored by quality, light or wind risk, which follow the cuts" {
  tab = open_glade()
  tab.click("Quality")
  expect tab.attribute(css(".crown.quality-0"), "data-index") == "0"
  tab.click("Wind risk")
  expect tab.attribute(css(".crown.wind-2"), "data-index") == "4"
  tab.click(css(".segmented button", text: "Light"))
  expect tab.count(css(`.crown.light-2[data-index="0"]`)) == 1
  tab.click("Cut")
  expect tab.count(css(`.crown.light-3[data-index="0"]`)) == 1
  expect tab.texts(css(".colors li"))[3] == "60–79%"
}

test "a tree can be found by typing, which gives no verdict" {
  tab = open_glade()
  tab.press_in("Find a tree", "c")
  tab.type("Find a tree", "5")
  tab.press("enter")
  expect heading(tab) == "Hemlock 5" and tab.is_disabled("Undo")
}

fn is_within(inner: BoundingBox, outer: BoundingBox) -> Bool {
  outer.x <= inner.x
    and inner.x + inner.width <= outer.x + outer.width
    and outer.y <= inner.y
    and inner.y + inner.height <= outer.y + outer.height
}

test "each plan draws the boundary, fits it and every tree, and has a key to both kinds" {
  set_time_limit(120s)
  beyond = ["-100,100", "300,100", "100,-100", "100,300"].map(
    it => stem("B{it.replace(",", "/")}", it, radius: 40)
  )
  tab = open_lot(lot(diamond, beyond + [stem("1", "100,100"), stem("2", "50,50")]))
  tab.resize(each(1366, 375), 800)
  for screen in ["marking", "report", "paper"] {
    if screen == "report" { tab.click("Owner's report") }
    tab.set_printing(screen == "paper")
    expect tab.attribute(css(".plan .boundary"), "d") == "M1000,0L2000,-1000L1000,-2000L0,-1000Z"
    expect tab.count(css(".plan .crown.over-line")) == 4 and tab.count(css(".plan .adjoining")) == 4
    expect tab.attribute(css(".stem:has(.line-tree)"), "data-index") == "5"
    for sign in ["Boundary", "Line tree", "Over the line"] {
      expect tab.has_text(css(".key"), sign)
    }

    plan = tab.bounding_box(css(".plan"))
    expect tab.bounding_boxes(css(".plan :is(.boundary, .crown, .scale)"))
      .all(it => is_within(it, plan))
  }
}

test "an estimated plot has no boundary to draw, and no key to one" {
  tab = open_lot(lot("", [stem("1", "100,100")]))
  expect tab.count(css(".plan .ground")) == 1 and tab.count(css(".plan .boundary")) == 0
  for sign in ["Boundary", "Line tree", "Over the line"] {
    expect not tab.has_text(css(".key"), sign)
  }
}

test "the zoom buttons cover none of the picture, and still zoom it" {
  tab = open_tab("/")
  tab.resize(each(375, 1366), 800)
  (picture, buttons) =
    (tab.bounding_box(css(".zoomable-frame")), tab.bounding_box(css(".zoomable-buttons")))
  expect buttons.y >= picture.y + picture.height or buttons.x >= picture.x + picture.width
  expect is_within(buttons, tab.bounding_box(css(".frame")))

  before = tab.bounding_box(css(".plan .boundary"))
  expect is_within(before, picture)
  tab.click("Zoom in")
  expect becomes_true(2s, () => tab.bounding_box(css(".plan .boundary")).width > 1.9 * before.width)
}
