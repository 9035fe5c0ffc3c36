import test_tabs { BrowserTab, css }
import ../tests/helpers/glade { open_glade }
import ../tests/helpers/page { cut_tags, dialog_warnings, pick }

with test_tabs

test "each tighter limit says which cuts it takes back, and that can be undone" {
  set_time_limit(120s)
  tab = open_glade()
  tab.click("Cut")
  tab.click("Cut")
  tab.click("Limits")
  (field, typed, warning, left) = each(
    ("#least-density", "18", "1 cut: 3", 1),
    ("#stream-buffer", "40", "2 cuts: 2, 3", 0),  // 2 is then in it, and only 3 is outside.
    ("#widest-gap", "30", "2 cuts: 2, 3", 0),
  )
  tab.type(css(field), typed)
  expect tab.is_visible("These limits take back {warning}.")
  tab.click("Apply")
  expect tab.count(css(".crown.felled")) == left
  tab.click("Undo")
  expect tab.count(css(".crown.felled")) == 2
}

test "the latest cut is taken back even after a reload, and looser limits don't make it again" {
  tab = open_glade()
  pick(tab, 3)
  tab.click("Cut")
  tab.click("Cut")
  tab.reload()
  for density in ["18", "10"] {
    tab.click("Limits")
    tab.type(css("#least-density"), density)
    tab.click("Apply")
    expect cut_tags(tab) == ["3"]
  }
}

test "pressing C on a tree that's already cut doesn't make it the latest cut" {
  tab = open_glade()
  tab.click("Cut")
  tab.click("Cut")
  pick(tab, 2)
  tab.press("c")
  tab.click("Limits")
  tab.type(css("#least-density"), "18")
  expect dialog_warnings(tab) == ["These limits take back 1 cut: 3."]
}

fn refusals(tab: BrowserTab) -> List<Text> { tab.texts(css("dialog small.danger")) }

test "a limit that's blank or out of range isn't applied, gives its range, and is gone after Cancel" {
  set_time_limit(120s)
  (field, was, entries, range) = each(
    ("#least-density", "10", "301,80.5", "0 to 300"),
    ("#widest-gap", "200", ",4,c", "5 to 200"),
    ("#canopy-diameter", "5", "0,13,2.5,", "1 to 12"),
    ("#stream-buffer", "25", "301", "0 to 300"),
  )
  tab = open_glade()
  tab.click("Limits")
  expect tab.value(css(field)) == was
  for typed in entries.split(',') {
    tab.type(css(field), typed)
    tab.click("Apply")
    expect tab.count(css("dialog")) == 1
    expect refusals(tab) == ["Enter a whole number from {range}."]
    tab.click("Cancel")
    expect tab.is_disabled("Undo")
    tab.click("Limits")
    expect tab.value(css(field)) == was
  }
}

test "every field takes just the whole numbers that it says it does" {
  set_time_limit(120s)
  tab = open_glade()
  tab.click("Limits")
  for place in 1..=tab.count(css("dialog input")) {
    field = css("dialog label:nth-of-type({place}) input")
    tab.type(field, "")
    said = refusals(tab)
    range = said.join("").strip_prefix("Enter a whole number from ") else ""
    ends = range.replace(".", "").words().list().filter_map(word => word.to_int())
    expect ends.size == 2
    for typed in [Text("{ends[0] - 1}"), "{ends[1] + 1}", "{ends[0]}.5", "many"] {
      tab.type(field, typed)
      expect refusals(tab) == said
    }

    for end in ends {
      tab.type(field, "{end}")
      expect refusals(tab).is_empty()
    }
  }

  tab.click("Apply")
  expect tab.count(css("dialog")) == 0
}
