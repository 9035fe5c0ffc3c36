// No tab erases another's work, even if it has a dialog open or has slept through the other's save.
import test_tabs { BrowserTab, css, open_tab }
import ../rules/work { Work }
import ./helpers/glade { open_glade }
import ./helpers/page { dialog_warnings, drop, heading, store_work, stored_work }

with test_tabs

test "an undo can't erase another tab's work" {
  first = open_glade()
  first.click("Cut")
  open_tab("/").click("Cut")
  expect first.count(css(".crown.felled")) == 2 and first.is_disabled("Undo")
}

// A tab that's asleep can miss another's save.
fn favor_the_oak_unheard(tab: BrowserTab) {
  var work = stored_work(tab)
  work.marks[0] = :favored
  store_work(tab, work, is_heard: false)
}

test "a verdict in a tab that missed another's save shows that work, and judges no tree" {
  tab = open_glade()
  favor_the_oak_unheard(tab)
  tab.click("Cut")
  expect tab.count(css(".stem .favored")) == 1 and tab.count(css(".crown.felled")) == 0
  tab.click("Cut")
  expect tab.count(css(".stem .favored")) == 1 and tab.count(css(".crown.felled")) == 1
}

test "no control that saves erases work that its tab hasn't heard of" {
  set_time_limit(120s)
  tab = open_glade()
  for control in ["Leave", "Leave", "Undo"] { tab.click(control) }
  favor_the_oak_unheard(tab)
  controls = each(
    "Cut",
    "Leave",
    "Favor",
    "Undo",
    "Redo",
    "Limits, Apply",
    "Load a plot, Use a fresh sample, Load, Undo",
  )
  for control in controls.split_text(", ") { tab.click(control) }
  tab.reload()
  expect tab.count(css(`.stem[data-index="0"] .favored`)) == 1
}

const stale = "Another tab has changed the limits. Cancel, and look at them again."

test "the Limits form can't be applied once another tab has changed a limit" {
  first = open_tab("/")
  first.click("Limits")
  second = open_tab("/")
  second.click("Limits")
  second.type(css("#stream-buffer"), "60")
  second.click("Apply")

  first.type(css("#least-density"), "70")
  expect dialog_warnings(first) == [stale] and first.is_disabled("Apply")
  first.press("enter")
  for control in ["Cancel", "Limits"] { first.click(control) }
  expect first.value(css("#least-density")) == "80" and first.value(css("#stream-buffer")) == "60"
  expect first.count(css("dialog .alert")) == 0 and first.is_enabled("Apply")
}

type Limit = density | gap | buffer | canopy

// Returns the work as the other tab saved it.
fn change_limit(tab: BrowserTab, limit: Limit, is_heard: Bool) -> Work {
  var work = stored_work(tab)
  match limit {
    :density => work.limits.min_density = 11
    :gap => work.limits.max_gap_feet = 199
    :buffer => work.limits.buffer_feet = 26
    :canopy => work.limits.min_canopy_inches = 6
  }

  store_work(tab, work, is_heard: is_heard)
  work
}

test "the Limits form puts back no limit, whether or not its tab heard of the change" {
  set_time_limit(120s)
  tab = open_glade()
  tab.click("Limits")
  tab.type(css("#least-density"), "12")
  theirs = change_limit(tab, each(Limit.all), each(true, false))
  for _ in 0..2 { tab.press("enter") }
  expect stored_work(tab) == theirs
  expect tab.has_text(css("dialog"), "Another tab has changed the limits.")
  expect tab.is_disabled("Apply")
}

test "the Limits form can still be applied after another tab's verdict" {
  tab = open_glade()
  tab.click("Limits")
  tab.type(css("#least-density"), "12")
  var work = stored_work(tab)
  work.marks[0] = :favored
  store_work(tab, work, is_heard: each(true, false))
  tab.click("Apply")
  expect stored_work(tab).limits.min_density == 12 and stored_work(tab).marks == work.marks
}

test "a correction and a plot with no limits of its own keep the other tab's" {
  set_time_limit(120s)
  tab = open_glade()
  is_correction = each(true, false)
  if is_correction {
    tab.click("Correct")
    tab.type(css("#height"), "70")
  } else {
    for control in ["Load a plot", "Use a fresh sample"] { tab.click(control) }
  }

  theirs = change_limit(tab, :buffer, each(true, false))
  tab.click(if is_correction { "Apply" } else { "Load" })
  expect tab.count(css("dialog")) == 0 and stored_work(tab).limits == theirs.limits
}

test "a file puts a limit back only once its preview has said so" {
  set_time_limit(120s)
  tab = open_glade()
  mine = stored_work(tab)
  for control in ["Load a plot", "Save the open plot"] { tab.click(control) }
  drop(tab, "Glade.csv", tab.downloads()[0].text())
  is_heard = each(true, false)
  theirs = change_limit(tab, :buffer, is_heard)
  if not is_heard { tab.click("Load") }
  expect stored_work(tab) == theirs
  expect tab.has_text(css(".preview"), "Its limits take the place of yours")
  tab.click("Load")
  expect stored_work(tab).limits == mine.limits
}

test "the Correct form keeps to its tree when another tab's verdict brings up the next" {
  set_time_limit(120s)
  tab = open_glade()
  tab.click("Correct")
  tab.type(css("#height"), "70")
  var work = stored_work(tab)
  work.marks[1] = :leave
  store_work(tab, work, is_heard: each(true, false))
  tab.click("Apply")
  expect heading(tab) == "Red maple 2" and tab.is_visible("Clear the mark")
  expect stored_work(tab).plot.trees.map(it => it.height / 10) == [60, 70, 60, 60, 60]
}

test "the Correct form can't overwrite a tree that another tab has corrected, replaced or removed" {
  set_time_limit(120s)
  tab = open_glade()
  tab.click("Correct")
  tab.type(css("#height"), "70")
  var plot = copy stored_work(tab).plot.value
  (change, is_heard) =
    each(("corrected", true), ("corrected", false), ("replaced", false), ("removed", true))
  match change {
    "corrected" => plot.trees[1].is_habitat = true
    "replaced" => plot.trees.swap(1, 2)
    else => plot.trees.truncate(1)
  }

  theirs = Work { ..stored_work(tab), plot: Frozen.of(plot) }
  store_work(tab, theirs, is_heard: is_heard)
  if not is_heard { tab.click("Apply") }
  expect dialog_warnings(tab)
    == ["Another tab has changed this tree. Cancel, and look at it again."]

  // Apply may have had the focus when it was disabled.
  tab.press("l")
  expect tab.is_disabled("Apply") and stored_work(tab) == theirs
}
