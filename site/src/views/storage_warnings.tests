import test_tabs { css, open_tab }
import ../tests/helpers/glade { open_glade }
import ../tests/helpers/page { stored_work }

with test_tabs

const rescue = "Save the plot and its marks to a file"

test "work that the browser won't store gets a warning, a file, and a question before it's lost" {
  tab = open_glade()
  tab.set_storage_full(true)
  expect not tab.is_visible(rescue)
  tab.click("Cut")
  expect tab.has_text(css(".app > .alert"), "won't store your latest work")
  tab.click(rescue)
  expect tab.downloads()[0].body.contains("2,Red maple,60,50,12,poor,,60,10,cut")
  tab.reload()
  expect tab.browser_messages() == ["Leave site?"]
}

test "once the browser has room, the next verdict saves the earlier ones too" {
  tab = open_glade()
  tab.set_storage_full(true)
  tab.click("Cut")
  tab.set_storage_full(false)
  expect tab.is_visible(rescue)
  tab.click("Cut")
  expect not tab.is_visible(rescue)
  tab.reload()
  expect tab.count(css(".crown.felled")) == 2 and tab.browser_messages().is_empty()
}

test "once the browser has room, even a form that changes nothing saves the earlier verdicts" {
  tab = open_glade()
  tab.set_storage_full(true)
  tab.click("Cut")
  tab.set_storage_full(false)
  for control in ["Limits", "Apply"] { tab.click(control) }
  expect not tab.is_visible(rescue) and stored_work(tab).marks.keys() == [1]
}

test "unsaved work and its warning outlast a look at another tab" {
  tab = open_glade()
  tab.set_storage_full(true)
  tab.click("Cut")
  tab.hide()
  expect open_tab("/").count(css(".crown.felled")) == 0
  tab.show()
  expect tab.count(css(".crown.felled")) == 1 and tab.is_visible(rescue)
}

test "unsaved work outlasts another tab's save, and the next verdict adds to it" {
  tab = open_glade()
  tab.set_storage_full(true)
  tab.click("Cut")
  tab.set_storage_full(false)
  open_tab("/").click("Leave")
  tab.click("Cut")
  expect tab.count(css(".crown.felled")) == 2
}
