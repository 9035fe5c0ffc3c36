import json
import test_tabs { BrowserTab, css, open_tab }
import ./glade { open_glade, pick }
import ./rules/stand { Mark }
import ./rules/work { Work }

with test_tabs

// The open work with these trees cut, in this order, whether or not its limits allow that.
fn work_cutting(tab: BrowserTab, tags: [Int]) -> Work {
  work = json.decode<Work>(tab.stored(:unsent, "thinning") else panic("the glade is stored"))
  Work { ..work, marks: Map.of(tags, tag => (tag - 1, Mark.cut)) }
}

fn store(tab: BrowserTab, work: Work, is_heard: Bool = true) {
  tab.store(:unsent, "thinning", json.encode(work), is_heard: is_heard)
}

const notice = "Your limits no longer allow 2 cuts that you made, now taken back: 4, 2. "
  + "Check for paint on each."

test "stored cuts that the limits forbid are named until her next change" {
  set_time_limit(120s)
  tab = open_glade(min_density: 18)
  store(tab, work_cutting(tab, [3, 4, 2]))
  for _ in 0..2 {
    tab.reload()
    expect tab.texts(css(".plan .tag")) == ["3"] and tab.is_visible(notice)
  }

  // None of these changes her work.
  pick(tab, 3)
  tab.press("c")
  for control in ["Limits", "Apply", "Owner's report"] { tab.click(control) }
  expect tab.is_visible(notice) and tab.is_disabled("Undo")

  tab.click("Marking")
  pick(tab, 1)
  tab.click("Favor")
  expect tab.count(css(".taken-back")) == 0
  expect open_tab("/").count(css(".taken-back")) == 0
  tab.click("Undo")
  expect tab.is_visible(notice)
}

test "new limits wait until they've named the cuts of a save that the tab had missed" {
  tab = open_glade()
  tab.click("Limits")
  tab.type(css("#least-density"), "18")
  store(tab, work_cutting(tab, [2, 3]), is_heard: false)
  tab.click("Apply")
  expect tab.texts(css("dialog .alert")) == ["These limits take back 1 cut: 3."]
  expect tab.texts(css(".plan .tag")) == ["2", "3"]
  tab.click("Apply")
  expect tab.texts(css(".plan .tag")) == ["2"]
}
