import test_tabs { BoundingBox, BrowserTab, css, open_tab }
import ../rules/fixtures { loose, square_plot, tree_at }
import ../rules/geometry { Rectangle }
import ../rules/stand { Mark }
import ../rules/work { Work }
import ../tests/helpers/glade { open_glade }
import ../tests/helpers/page { open_work, pick }

with test_tabs

fn thinned_glade() -> BrowserTab {
  tab = open_glade()
  tab.click("Cut")
  tab.click("Cut")
  pick(tab, 1)
  tab.click("Favor")
  pick(tab, 5)
  tab.click("Leave")
  tab.click("See the owner's report")
  tab
}

test "the marking list has the cut and the favored trees, on the page and in its file" {
  tab = thinned_glade()
  rows = [
    "2,Cut,Red maple,Poor,12.0,60.0,50.0,0,0.25",
    "3,Cut,Beech,Fair,12.0,50.0,30.0,75,0.00",
    "1,Favored,Red oak,Good,16.0,50.0,50.0,0,0.00",
  ]
  expect tab.texts(css(".marking-list td")).join(",") == rows.join(",")
  expect tab.has_text(
    css("#summary"),
    "Cut 2 of 5 trees, and favor 1. No cut takes the stand below 10 sq",
  )
  tab.click("Download the list")
  expect tab.downloads()[0].body.contains(rows.join("\r\n"))
}

test "the marking list can be sorted by a column" {
  tab = thinned_glade()
  tab.click("y, ft")
  expect tab.texts(css(".marking-list td:first-child")) == ["3", "2", "1"]
}

test "the mix has what remains of each species and size" {
  // Of 1,008 square inches, 720 are left: 400 of beech, 256 of oak and 64 of hemlock.
  tab = thinned_glade()
  expect tab.texts(css(".species-mix td")).join(" ")
    == [
      "Beech 56% 54% 1 1 75 0.00",
      "Red oak 36% 25% 1 0 0 0.00",
      "Red maple 0% 14% 0 1 0 0.25",
      "Hemlock 9% 6% 1 0 0 0.00",
    ].join(" ")
  expect tab.texts(css(".sizes .count"))
    == ["0 of 0", "0 of 0", "1 of 1", "0 of 2", "1 of 1", "1 of 1"]
}

test "the keys give no verdict while the report is showing" {
  tab = open_glade()
  tab.click("Owner's report")
  tab.press("c")
  expect tab.is_visible("No tree is marked to cut or favor yet.")
}

// The trees have long names and large figures. Every other one is cut, and the rest are favored.
fn open_long_report(tree_count: Size) -> BrowserTab {
  trees = List.filled_by(tree_count, n => {
    (x, y) = (-1100 + n % 20 * 5, -1100 + n / 20 * 5)
    var tree =
      tree_at(x, y, :good, inches: 40, height: 130, radius: 40, species: "Northern white-cedar")
    tree.tag = "NW-{1000 + n}"
    tree
  })

  var plot = square_plot(trees)
  plot.bounds = Rectangle { west: -11_050, south: -11_050, east: -10_000, north: -10_200 }
  var work = Work { plot: Frozen.of(plot), limits: loose }
  for n in 0..tree_count {
    work.marks[n] = if n % 2 == 0 { Mark.cut } else { Mark.favored }
  }

  tab = open_work(work)
  tab.click("Owner's report")
  tab
}

// A heading's words are clipped by a span inside its cell, and not by the cell.
fn is_any_cell_cut_off(tab: BrowserTab) -> Bool {
  tab.overflows_horizontally(css(".report :is(th span, td, td *):not(.sr-only)"))
}

test "no heading or cell of the report is cut off, on a laptop or a phone" {
  tab = open_long_report(12)
  for width in [1366, 1024, 390] {
    tab.resize(width, 800)
    expect not is_any_cell_cut_off(tab)
  }
}

fn bottom_of(box: BoundingBox) -> F64 { box.y + box.height }

test "a long marking list is printed whole, even after it's been scrolled" {
  set_time_limit(120s)
  tab = open_long_report(300)
  tags = css(".marking-list td:first-child")

  // This is the width of a sheet of A4, inside its margins.
  tab.resize(700, 1000)
  tab.scroll_by(css(".marking-list"), 0.0, 3000.0)
  first_row = tab.bounding_box(css(".marking-list td", text: "NW-1000"))
  expect bottom_of(first_row) < tab.bounding_box(css(".marking-list")).y
  tab.set_printing(true)
  cut = List.filled_by(150, n => "NW-{1000 + 2 * n}")
  favored = List.filled_by(150, n => "NW-{1001 + 2 * n}")
  expect tab.texts(tags) == cut + favored

  // Paper can't scroll, so it all has to be inside the list's box, and above the closing note.
  last_row = tab.bounding_box(css(".marking-list td", text: "NW-1299"))
  expect bottom_of(last_row) <= bottom_of(tab.bounding_box(css(".marking-list")))
  expect bottom_of(last_row) <= tab.bounding_box(css(".report > p")).y
  expect not tab.overflows_horizontally(css("html, .marking-list, .species-mix"))
  expect not is_any_cell_cut_off(tab)
  expect not tab.is_visible("Print")
  tab.set_printing(false)
  expect tab.is_visible("Print")
}

// Whether each cell is on the screen without scrolling sideways.
fn are_figures_in_view(tab: BrowserTab, width: Int) -> Bool {
  boxes = tab.bounding_boxes(css(".report td"))
  boxes.all(box => box.width > 0.0 and box.x >= 0.0 and box.x + box.width <= F64(width))
    and not tab.overflows_horizontally(css("html, .marking-list, .species-mix"))
}

test "a phone shows every figure of the sample's report" {
  tab = open_tab("/")
  for _ in 0..6 { tab.press("c") }
  tab.click("Owner's report")
  tab.resize(375, 800)
  expect tab.count(css(".species-mix td")) == 7 * 7 and tab.count(css(".marking-list td")) == 6 * 9
  expect are_figures_in_view(tab, 375)
}

test "no width of screen hides a figure of the report, or cuts one off" {
  set_time_limit(120s)
  tab = open_long_report(4)
  for width in [
    320, 375, 480, 600, 639, 640, 641, 667, 700, 768, 844, 932, 1000, 1023, 1024, 1366,
  ] {
    tab.resize(width, 800)
    expect tab.count(css(".report td")) == 7 + 4 * 9
    expect are_figures_in_view(tab, width) and not is_any_cell_cut_off(tab)
  }
}
