import test_tabs { css }
import ../tests/helpers/glade { open_glade }

test "the side view has the crowded tree at its true distance, and no cut tree" with test_tabs {
  // The picture has 220 pixels for 52 feet, and the oak is 10 feet away and then 20.
  tab = open_glade()
  expect tab.texts(css(".side-view text")) == ["2", "1"]
  expect tab.attribute(css(".figure-crowded"), "transform") == "translate(42)"
  expect tab.count(css(".figure-bystander")) == 2
  tab.click("Cut")
  expect tab.texts(css(".side-view text")) == ["3", "1"]
  expect tab.attribute(css(".figure-crowded"), "transform") == "translate(85)"

  // The maple has gone, which leaves the habitat beech.
  expect tab.count(css(".figure-bystander")) == 1
}
