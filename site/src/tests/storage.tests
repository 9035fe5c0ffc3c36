// The work that the browser keeps. What the page says when it won't is in views/storage_warnings.
import test_tabs { css, open_tab }
import ./helpers/glade { open_glade }
import ./helpers/page { cut_tags, heading, stored_json, stored_work }

with test_tabs

// A test can't kill its browser. :unsent is the one area that Stet puts back after that.
test "a verdict is stored where it outlasts a crash" {
  tab = open_glade()
  tab.click("Cut")
  expect stored_work(tab).marks.keys() == [1]
}

test "saved work that's damaged is reported" {
  tab = open_tab("/")
  tab.store(each(:unsent, :local), "thinning", "nonsense")
  tab.reload()
  expect tab.has_text(css(".app > .alert"), "couldn't be read")
  tab.click("Cut")
  expect tab.count(css(".app > .alert")) == 0
}

test "work that an earlier version saved is carried on" {
  tab = open_glade()
  tab.click("Cut")
  tab.store(:local, "thinning", stored_json(tab))
  tab.store(:unsent, "thinning", none)
  tab.reload()
  expect heading(tab) == "Beech 3"
  tab.click("Cut")
  tab.reload()
  expect cut_tags(tab) == ["2", "3"]
}
