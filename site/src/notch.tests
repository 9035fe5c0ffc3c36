// A plot that's shaped like a U. The ash is all that stands between two oaks and the bare east arm.
import test_tabs { BrowserTab, css, open_tab }
import ./tests/helpers/page {
  cut_tags, forecast_gap, heading, load, pick, preview, store_work, stored_work,
}

with test_tabs

const u_plot = """
  tag,species,x,y,dbh,quality,habitat
  1,Ash,45,60,15,poor,
  2,Oak,35,48,15,good,
  3,Oak,35,72,15,good,
  ,corner,0,0,,,
  ,corner,120,0,,,
  ,corner,120,100,,,
  ,corner,80,100,,,
  ,corner,80,20,,,
  ,corner,50,20,,,
  ,corner,50,100,,,
  ,corner,0,100,,,
  """

fn open_with_gap_limit(gap_limit: Int) -> BrowserTab {
  tab = open_tab("/")
  tab.click("Limits")
  tab.type(css("#least-density"), "0")
  tab.type(css("#widest-gap"), "{gap_limit}")
  tab.click("Apply")
  tab
}

// The first tree is suggested and cut, or else neither, and its forecast has this gap.
fn expect_ash(text: Str, gap_limit: Int, forecast: Str, may_cut: Bool) {
  tab = open_with_gap_limit(gap_limit)
  load(tab, "U.csv", text)
  expect (heading(tab) == "Ash 1") == may_cut
  if not may_cut { pick(tab, 1) }
  expect forecast_gap(tab) == forecast
  expect tab.is_visible("Cutting it would open a gap more than {gap_limit} ft across.") != may_cut
  tab.press("c")
  expect cut_tags(tab).has("1") == may_cut
}

test "a gap across the notch forbids a cut under every limit that it's over" {
  set_time_limit(120s)
  gap_limit = each(30, 45, 46, 171, 172, 200)
  expect_ash(u_plot, gap_limit, "a gap of 172 ft", gap_limit >= 172)
}

test "the forecast finds a gap across the notch, though there's none of half its width" {
  set_time_limit(120s)
  gap_limit = each(30, 60, 94, 95, 148)
  text = u_plot.replace("corner,80,", "corner,83,") + "\n4,Oak,119,60,8,good,"
  expect_ash(text, gap_limit, "a gap of 95 ft", gap_limit >= 95)
}

test "a tree over the line, in the notch, closes that gap" {
  expect_ash(u_plot + "\n4,Oak,65,60,15,good,", each(30, 60), "a gap of 11 ft", true)
}

test "a gap of over 200 feet across the notch forbids a cut under any limit" {
  gap_limit = each(30, 200)
  text = u_plot.replace("corner,80,", "corner,280,").replace("corner,120,", "corner,320,")
  expect_ash(text, gap_limit, "a gap of over 200 ft", false)
}

test "a twin stem on a large bare plot leaves no gap" {
  text = """
    tag,species,x,y,dbh,quality,habitat
    1,Ash,500,500,15,poor,
    2,Oak,500,500,15,good,
    ,corner,0,0,,,
    ,corner,1000,1000,,,
    """
  expect_ash(text, 30, "no gap", true)
}

test "a file or stored work loses the cut that opens a gap across the notch, and names it" {
  marks: List<Text> = ["mark", "cut"]
  var text = ""
  for at, line in u_plot.lines() { text.add("{line},{marks.get(at) else ""}\n") }
  tab = open_with_gap_limit(30)
  preview(tab, "U.csv", text)
  expect tab.is_visible("Your limits take back 1 of its cuts: 1.")
  tab.click("Load")
  expect cut_tags(tab).is_empty()

  var work = stored_work(tab)
  work.marks[0] = :cut
  store_work(tab, work)
  tab.reload()
  expect cut_tags(tab).is_empty() and tab.has_text(css(".taken-back"), "taken back: 1.")
}
