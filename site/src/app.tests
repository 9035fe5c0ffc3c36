import test_tabs { css, open_tab }
import ./rules/fixtures { loose, square_plot, tree_at }
import ./rules/stand { Mark }
import ./rules/work { Work }
import ./tests/helpers/glade { open_glade }
import ./tests/helpers/page { heading, open_work, pick }

with test_tabs

test "the first visit shows the sample plot" {
  tab = open_tab("/")
  expect tab.is_visible("Alder Brook sample · 0.99 acres · 150 trees")
  expect tab.count(css(".plan .crown")) == 150
}

test "cutting every suggestion on the sample gives its harvest, and stops at the density" {
  set_time_limit(120s)
  tab = open_tab("/")
  while heading(tab) != "Nothing more to suggest" { tab.press("c") }
  expect tab.texts(css("#harvest dd")) == ["3,566 bd ft", "and 5.65 cords, from 49 trees"]
  expect tab.texts(css(".scoreboard b")) == ["84.1", "80.2", "74%", "1", "3,566"]
  expect tab.texts(css(".finished li")) == [
    "4 kept for habitat",
    "8 in a stream buffer",
    "25 needed to keep the density outside the buffers",
  ]
}

test "the keys give verdicts and undo them, but can't cut a habitat tree" {
  tab = open_glade()
  tab.press("c")
  expect heading(tab) == "Beech 3"
  tab.press("ctrl+z")
  expect heading(tab) == "Red maple 2" and tab.is_disabled("Undo")
  tab.click("Redo")
  pick(tab, 4)
  tab.press("c")
  expect heading(tab) == "Beech 4" and tab.count(css(".crown.felled")) == 1
  tab.press("f")
  expect tab.count(css(".stem .favored")) == 1
  tab.click("Undo")
  expect heading(tab) == "Beech 4" and tab.count(css(".stem .favored")) == 0
}

test "a key that's held down judges one tree, and a key redoes it" {
  tab = open_glade()
  tab.key_down("c")
  tab.key_repeat("c")
  tab.key_up("c")
  expect heading(tab) == "Beech 3"
  tab.click("Undo")
  tab.press("ctrl+shift+z")
  expect heading(tab) == "Beech 3"
}

test "both screens fit a phone, and the report's tables fit a laptop" {
  tab = open_tab("/")
  tab.resize(390, 800)
  tab.click("Cut")
  expect not tab.overflows_horizontally(css("html"))
  expect not tab.overflows_horizontally(css(".neighbors"))
  tab.click("Owner's report")
  expect not tab.overflows_horizontally(css("html"))
  tab.resize(1024, 800)
  expect not tab.overflows_horizontally(css(".marking-list"))
  expect not tab.overflows_horizontally(css(".species-mix"))
}

test "every table shows each tag and species whole, however long they are and however many" {
  set_time_limit(120s)
  trees = List.filled_by(40, n => {
    species = "Kind {n} {"of pine ".repeat(n % 5)}{"W".repeat(n)}".trim()
    var tree = tree_at(40 + n % 8, 40 + n / 8, :good, species: species)
    tree.tag = "{"0".repeat(n)}{n}"
    tree
  })

  marks = Map.of(List.filled_by(39, n => Int(n) + 1), index => (index, Mark.favored))
  tab = open_work(Work { plot: Frozen.of(square_plot(trees)), limits: loose, marks })
  tab.resize(each(1366, 390), 800)
  cells = css(":is(td, td *):not(.sr-only)")
  expect not tab.overflows_horizontally(cells)
  expect tab.count(css(".neighbors td:first-child")) == 39
  tab.click("Owner's report")
  expect not tab.overflows_horizontally(cells)
  expect tab.count(css(".species-mix td:first-child")) == 40
  expect tab.count(css(".marking-list td:first-child")) == 39
}

test "every tooltip is on something that the keyboard can reach" {
  tab = open_glade()
  for control in ["Cut", "Owner's report", "Limits", "Cancel", "Load a plot", "Cancel"] {
    expect tab.count(css("[data-tip]")) > 0
    expect tab.count(css(`[data-tip]:not(button, input, [tabindex="0"])`)) == 0
    tab.click(control)
  }
}

test "no run of clicks and keys makes the page panic" {
  set_time_limit(120s)
  open_glade().run_random_steps(60)
}
