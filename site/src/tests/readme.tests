// The example in README.md runs as it's shown there.
import test_tabs { css, open_tab }
import ./helpers/page { heading, pick, preview }

with test_tabs

const readme: [u8] = embed "../../../README.md"

fn example_file() -> Text {
  from_start = readme.utf8_lossy().cut_text("```csv\n").1 else panic("it has an example")
  from_start.cut_text("```").0
}

test "the back lot gives the figures of each step" {
  tab = open_tab("/")
  preview(tab, "Back lot.csv", example_file())
  expect tab.has_text(css(".preview"), "Back lot has 7 trees on 0.08 acres, at 94.7 sq ft/acre")
  tab.click("Load")

  expect heading(tab) == "Red maple 2" and tab.has_text(css(".reason"), "It crowds Red oak 1,")
  expect tab.texts(css(".forecast p b")) == ["81.8 sq ft", "a gap of 26 ft"]

  tab.click("Cut")
  expect tab.texts(css("#light dd")) == ["74% on average", "59% before thinning"]
  expect tab.texts(css(".finished li")) == ["1 kept for habitat", "3 needed to keep the density"]

  pick(tab, 1)
  tab.click("Favor")

  tab.click("Owner's report")
  expect tab.texts(css(".marking-list td")).join(",")
    == "2,Cut,Red maple,Fair,14.0,42.0,32.0,106,0.00,1,Favored,Red oak,Good,16.0,30.0,30.0,0,0.00"
  expect tab.texts(css("#harvest b")) == ["106"]
}
