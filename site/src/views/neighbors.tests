import test_tabs { css, open_tab }
import ../rules/fixtures { loose, tree_at }
import ../tests/helpers/glade { open_glade, open_trees }
import ../tests/helpers/page { pick }

with test_tabs

test "the forecast has each neighbor's light and open sides, now and after the cut" {
  tab = open_trees([tree_at(50, 50, :good), tree_at(70, 50), tree_at(70, 20)], loose)
  expect tab.texts(css(".neighbors td")) == [
    "Red maple 1 good", "85 → 100%", "wind risk 5 → 8",
    "Red maple 3", "100%", "wind risk 7 → 8",
  ]
}

test "the forecast has the density and the gap" {
  ring = [tree_at(26, 50, :good), tree_at(74, 50), tree_at(50, 26), tree_at(50, 74)]
  tab = open_trees(ring[..] + [tree_at(50, 50)], loose)
  expect tab.texts(css(".forecast p b")) == ["13.6 sq ft", "a gap of 28 ft"]
}

test "a cut tree is gone from the next forecast" {
  tab = open_glade()
  expect tab.texts(css(".neighbors td"))[..2] == ["Red oak 1 good", "47 → 62%"]
  verdict = each("Cut", "Leave")
  tab.click(verdict)
  cells = tab.texts(css(".neighbors td"))
  expect cells.has("Red maple 2") == (verdict == "Leave")
  expect cells[1] == (if verdict == "Cut" { "62 → 69%" } else { "47 → 51%" })
}

test "a neighbor's tag isn't cut off by a long species" {
  cedar = tree_at(50, 50, :good, species: "Northern white-cedar")
  tab = open_trees([cedar, tree_at(60, 50)], loose)
  tab.resize(1366, 800)
  expect tab.texts(css(".neighbors td"))[0] == "Northern white-cedar 1 good"
  expect not tab.overflows_horizontally(css(".neighbors td"))
}

test "the wind sign is explained without a mouse, when there's one to explain" {
  note = "High wind risk after this cut"
  tab = open_trees([tree_at(50, 50, :good), tree_at(70, 50), tree_at(5, 5)], loose)
  expect tab.is_visible(note)

  // No tree stands near this one.
  pick(tab, 3)
  expect not tab.is_visible(note)
}

test "a phone shows each heading whole, however the neighbors are sorted" {
  tab = open_tab("/")
  tab.resize(each(320, 375), 800)
  for _ in 0..2 {
    expect not tab.overflows_horizontally(css(".neighbors, .neighbors th *:not(.sr-only)"))
    tab.click("Open sides")
  }
}
