// Another tab changes a limit while this one has a dialog open.
import test_tabs { BrowserTab, css }
import ../rules/work { Work }
import ./helpers/glade { open_glade }
import ./helpers/page { drop, store_work, stored_work }

with test_tabs

type Limit = density | gap | buffer | canopy

// Returns the work as the other tab saved it.
fn change(tab: BrowserTab, limit: Limit, is_heard: Bool) -> Work {
  var work = stored_work(tab)
  match limit {
    :density => work.limits.min_density = 11
    :gap => work.limits.max_gap_feet = 199
    :buffer => work.limits.buffer_feet = 26
    :canopy => work.limits.min_canopy_inches = 6
  }

  store_work(tab, work, is_heard: is_heard)
  work
}

test "the Limits form puts back no limit, whether or not its tab heard of the change" {
  set_time_limit(120s)
  tab = open_glade()
  tab.click("Limits")
  tab.type(css("#least-density"), "12")
  theirs = change(tab, each(Limit.all), each(true, false))
  for _ in 0..2 { tab.press("enter") }
  expect stored_work(tab) == theirs
  expect tab.has_text(css("dialog"), "Another tab has changed the limits.")
  expect tab.is_disabled("Apply")
}

test "the Limits form can still be applied after another tab's verdict" {
  tab = open_glade()
  tab.click("Limits")
  tab.type(css("#least-density"), "12")
  var work = stored_work(tab)
  work.marks[0] = :favored
  store_work(tab, work, is_heard: each(true, false))
  tab.click("Apply")
  expect stored_work(tab).limits.min_density == 12 and stored_work(tab).marks == work.marks
}

test "a correction and a plot with no limits of its own keep the other tab's" {
  set_time_limit(120s)
  tab = open_glade()
  is_correction = each(true, false)
  if is_correction {
    tab.click("Correct")
    tab.type(css("#height"), "70")
  } else {
    for control in ["Load a plot", "Use a fresh sample"] { tab.click(control) }
  }

  theirs = change(tab, :buffer, each(true, false))
  tab.click(if is_correction { "Apply" } else { "Load" })
  expect tab.count(css("dialog")) == 0 and stored_work(tab).limits == theirs.limits
}

test "a file puts a limit back only once its preview has said so" {
  set_time_limit(120s)
  tab = open_glade()
  mine = stored_work(tab)
  for control in ["Load a plot", "Save the open plot"] { tab.click(control) }
  drop(tab, "Glade.csv", tab.downloads()[0].text())
  is_heard = each(true, false)
  theirs = change(tab, :buffer, is_heard)
  if not is_heard { tab.click("Load") }
  expect stored_work(tab) == theirs
  expect tab.has_text(css(".preview"), "Its limits take the place of yours")
  tab.click("Load")
  expect stored_work(tab).limits == mine.limits
}
