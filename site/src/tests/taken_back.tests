// A cut that the limits no longer allow is taken back, and the page names it.
import test_tabs { BrowserTab, css, open_tab }
import ../rules/stand { Mark }
import ../rules/work { Work }
import ./helpers/glade { open_glade }
import ./helpers/page { cut_tags, dialog_warnings, pick, preview, store_work, stored_work }

with test_tabs

// The open work with these trees cut, in this order, whether or not its limits allow that.
fn work_cutting(tab: BrowserTab, tags: [Int]) -> Work {
  Work { ..stored_work(tab), marks: Map.of(tags, tag => (tag - 1, Mark.cut)) }
}

const notice = "Your limits no longer allow 2 cuts that you made, now taken back: 4, 2. "
  + "Check for paint on each."

test "stored cuts that the limits forbid are named until her next change" {
  set_time_limit(120s)
  tab = open_glade(min_density: 18)
  store_work(tab, work_cutting(tab, [3, 4, 2]))
  for _ in 0..2 {
    tab.reload()
    expect cut_tags(tab) == ["3"] and tab.is_visible(notice)
  }

  // None of these changes her work.
  pick(tab, 3)
  tab.press("c")
  for control in ["Limits", "Apply", "Owner's report"] { tab.click(control) }
  expect tab.is_visible(notice) and tab.is_disabled("Undo")

  tab.click("Marking")
  pick(tab, 1)
  tab.click("Favor")
  expect tab.count(css(".taken-back")) == 0
  expect open_tab("/").count(css(".taken-back")) == 0
  tab.click("Undo")
  expect tab.is_visible(notice)
}

test "new limits wait until they've named the cuts of a save that the tab had missed" {
  tab = open_glade()
  tab.click("Limits")
  tab.type(css("#least-density"), "18")
  store_work(tab, work_cutting(tab, [2, 3]), is_heard: false)
  tab.click("Apply")
  expect dialog_warnings(tab) == ["These limits take back 1 cut: 3."]
  expect cut_tags(tab) == ["2", "3"]
  tab.click("Apply")
  expect cut_tags(tab) == ["2"]
}

type Route =
  | reload
  | other_tab
  | file
  | limits_after_missed_save
  | file_after_missed_limits
  | correction_after_missed_save

// The tags that the page's warnings list, after their colons.
fn named(tab: BrowserTab) -> List<Text> {
  lists = tab.texts(css(".alert")).map(text => Text(text.cut(':').1?.cut('.').0 else ""))
  lists.flat_map(list => list.split(',').list().map(tag => Text(tag.trim())))
}

// Presses a dialog's button until it closes, and returns what it named the last time.
fn confirm(tab: BrowserTab, button: Str) -> List<Text> {
  told = named(tab)
  tab.click(button)
  if tab.count(css("dialog")) == 0 { told } else { confirm(tab, button) }
}

// The file has the glade's trees and no limits, so it's held to the page's.
fn glade_file(tab: BrowserTab, cut_in_order: [Int]) -> Text {
  var text = "tag,species,x,y,dbh,quality,habitat,mark,mark_order\n"
  text.add(",corner,0,0,,,,,\n,corner,100,100,,,,,\n")
  for tree in work_cutting(tab, []).plot.trees {
    place = "{tree.position.x / 10},{tree.position.y / 10}"
    mark = cut_in_order.find_where(tag => "{tag}" == tree.tag).map(order => "cut,{order}") else ","
    text.add("{tree.tag},Ash,{place},{tree.diameter / 10},fair,{tree.is_habitat},{mark}\n")
  }

  text
}

test "however cuts reach the page, each is either kept or named" {
  set_time_limit(120s)
  tags: List<Int> = [5, 3, 4, 1, 2]
  tab = open_glade()
  loose = work_cutting(tab, tags)
  var tight = copy loose
  tight.limits.min_density = 18

  told = match each(Route.all) {
    :reload => {
      store_work(tab, tight, is_heard: false)
      tab.reload()
      named(tab)
    }
    :other_tab => {
      store_work(tab, tight)
      named(tab)
    }
    :limits_after_missed_save => {
      tab.click("Limits")
      tab.type(css("#least-density"), "18")
      store_work(tab, loose, is_heard: false)
      confirm(tab, "Apply")
    }
    :correction_after_missed_save => {
      pick(tab, 4)
      tab.click("Correct")
      tab.type(css("#diameter"), "8")
      store_work(tab, loose, is_heard: false)
      confirm(tab, "Apply")
    }
    :file => {
      preview(tab, "Glade.csv", glade_file(tab, tags))
      store_work(tab, Work { ..tight, marks: Map() })
      confirm(tab, "Load")
    }
    :file_after_missed_limits => {
      preview(tab, "Glade.csv", glade_file(tab, tags))
      store_work(tab, Work { ..tight, marks: Map() }, is_heard: false)
      confirm(tab, "Load")
    }
  }

  kept = cut_tags(tab)
  expect not (kept.has("2") and kept.has("3"))
  for tag in tags { expect kept.has("{tag}") != told.has("{tag}") }
}
