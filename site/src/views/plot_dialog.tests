import test_tabs { BrowserTab, css, open_tab }
import ../rules/file_fixtures { headings }
import ../tests/helpers/glade { open_glade }
import ../tests/helpers/lots { preview_lot }
import ../tests/helpers/page {
  cut, cut_tags, drop, heading, load, open_with_gap_limit, pick, preview, saved_file,
}

with test_tabs

const back_lot = "tag,species,x,y,dbh,quality,habitat,mark\nA,Ash,5,5,12,good,,\nB,Elm,15,5,12,poor,,\nC,Elm,95,95,24,poor,yes,cut"

test "a file is previewed, loaded without its forbidden cut, and undone" {
  tab = open_glade()
  tab.click("Cut")
  preview(tab, "Back lot.csv", back_lot)
  expect tab.texts(css(".preview p"))[0]
    == "Back lot has 3 trees on 0.23 acres (estimated), at 20.5 sq ft/acre, with 1 habitat tree and no stream."
  expect tab.is_visible("Your limits take back 1 of its cuts: C.")
  tab.click("Load")
  expect heading(tab) == "Elm B" and tab.count(css(".crown.felled")) == 0
  tab.click("Undo")
  expect heading(tab) == "Beech 3"
}

test "a bad file after a good one can't be loaded" {
  tab = open_glade()
  preview(tab, "good.csv", back_lot)
  drop(tab, "bad.csv", back_lot.replace("good", "great"))
  expect tab.is_visible("Line 2: quality must be good, fair or poor.") and tab.is_disabled("Load")
  tab.click("Cancel")
  expect heading(tab) == "Red maple 2"
}

const square = headings + ",corner,0,0,,,\n,corner,100,100,,,\n"

fn problems(tab: BrowserTab) -> List<Text> { tab.texts(css(".problems span")) }

test "a refused file names its first five bad lines, by the file's own numbers, and counts the rest" {
  (above, lines) = each(("", [2, 3, 4, 5, 6]), ("\n", [3, 4, 5, 6, 7]))
  rows = List.filled_by(7, n => "{n + 1},Oak,{10 * n},50,15,great,\n")
  tab = preview_lot(above + headings + rows.join(""))
  named = lines.map(line => "Line {line}: quality must be good, fair or poor.").list()
  expect problems(tab) == named + [Text("…and 2 more.")] and tab.is_disabled("Load")
}

test "a file can have 5,000,000 bytes, and no more" {
  set_time_limit(120s)
  oak = headings + "1,Oak,50,50,15,good,"
  largest = oak + "\n".repeat(5_000_000 - oak.size)
  tab = preview_lot(largest + "\n")
  expect problems(tab) == ["It's too large to be a list of trees."] and tab.is_disabled("Load")
  drop(tab, "Largest.csv", largest)
  tab.click("Load")
  expect tab.is_visible("Largest · 0.00 acres (estimated) · 1 tree")
}

test "a file in Latin-1 is refused" {
  tab = open_tab("/")
  tab.click("Load a plot")
  capital_e_acute: [u8] = [0xC9]
  tab.add_file("Lot.csv", "text/csv", concat([
    headings,
    "1,",
    capital_e_acute,
    "rable,5,5,15,good,",
  ]))
  tab.drop_files(css(".chooser"), ["Lot.csv"])
  expect problems(tab) == ["It isn't text. Save it from your spreadsheet as CSV UTF-8."]
  expect tab.is_disabled("Load")
}

test "streams with blank tags are joined into one" {
  (west, east, is_joined) = each(("A", "B", false), ("", "", true))
  rows = """
    1,Oak,50,50,15,good,
    2,Ash,50,60,15,poor,
    {west},stream,0,0,,,
    {west},stream,0,100,,,
    {east},stream,100,0,,,
    {east},stream,100,100,,,
    """
  tab = open_with_gap_limit(200)
  load(tab, "Lot.csv", square + rows)
  expect heading(tab) == if is_joined { "Nothing more to suggest" } else { "Ash 2" }
  expect tab.texts(css(".finished li")).join("")
    == if is_joined { "1 in a stream buffer" } else { "" }
}

test "a row whose species is Corner is a stake, even if it has a diameter and a quality" {
  oak = square + "1,Oak,60,20,15,good,\n"
  tab = open_with_gap_limit(200)
  preview(tab, "Square.csv", oak)
  expect tab.texts(css(".preview p"))[0]
    == "Square has 1 tree on 0.23 acres, at 5.3 sq ft/acre, with 0 habitat trees and no stream."
  drop(tab, "Triangle.csv", oak + "2,Corner,100,0,20,good,yes")
  expect tab.texts(css(".preview p"))[0]
    == "Triangle has 1 tree on 0.11 acres, at 10.6 sq ft/acre, with 0 habitat trees and no stream."
}

test "the area is the one that the corners give, or else the page says why not" {
  tab = open_glade()
  preview(tab, "Lot.csv", back_lot)
  expect tab.has_text(css(".preview"), "It has no corners")
  drop(tab, "Staked.csv", back_lot + "\n,corner,0,0,,,,\n,corner,200,100,,,,")
  expect tab.has_text(css(".preview"), "on 0.46 acres, at 10.2 sq ft/acre")
  expect not tab.has_text(css(".preview"), "It has no corners")

  turned = ["100,0", "200,100", "100,200", "0,100"].map(place => "\n,corner,{place},,,,")
  drop(tab, "Turned.csv", back_lot + turned.join(""))
  expect tab.has_text(css(".preview"), "has 1 tree on 0.46 acres, at 6.8 sq ft/acre")

  crossed = [turned[0], turned[2], turned[1], turned[3]]
  drop(tab, "Crossed.csv", back_lot + crossed.join(""))
  expect tab.has_text(
    css(".problems"),
    "from line 5 to line 6 meets the side from line 7 to line 8",
  )
  expect tab.is_disabled("Load")
}

test "the dialog explains the boundary, and the trees on it and over it" {
  tab = open_glade()
  tab.click("Load a plot")
  for rule in ["Three to 200 corner rows", "up to 100 feet over the line", "is a line tree"] {
    expect tab.has_text(css(".format"), rule)
  }

  drop(tab, "Example.csv", example)
  expect tab.has_text(css(".preview"), "Example has 2 trees on 0.67 acres")
}

test "the preview names the columns that it won't use" {
  tab = open_glade()
  tab.click("Load a plot")
  with_sizes = "tag,species,x,y,dbh,quality,habitat,height,crown_radius"
  row = "\n1,Ash,5,5,12,good,,90,4"
  drop(tab, "Lot.csv", with_sizes.replace("height,crown_radius", "Height (ft),Crown radius") + row)
  expect tab.is_visible("These columns aren't used: height (ft), crown radius.")
  drop(tab, "Mended.csv", with_sizes + row)
  expect tab.has_text(css(".preview"), "Mended has 1 tree")
  expect not tab.has_text(css(".preview"), "aren't used")
}

const dittos = """
  tag,species,x,y,dbh,quality,habitat,notes
  1,Oak,20,20,15,good,,forked
  2,Ash,40,20,15,poor,,"
  3,Beech,60,20,15,poor,yes,"
  4,Oak,80,20,15,good,,sound
  """

test "the preview warns of the lines that ditto marks join, and the file still loads" {
  tab = open_glade()
  preview(tab, "Mended.csv", dittos.replace(`"`, ""))
  expect tab.has_text(css(".preview"), "Mended has 4 trees")
  expect tab.has_text(css(".preview"), "with 1 habitat tree") and tab.count(css(".joined")) == 0
  drop(tab, "Twice.csv", dittos + "\n5,Ash,9,9,15,poor,,\"one\ntwo\nthree\"")
  expect tab.has_text(css(".joined"), "lines 3 to 4, 6 to 8 were each read as one row.")
  drop(tab, "Tally.csv", dittos)
  expect tab.has_text(css(".preview"), "Tally has 3 trees")
  expect tab.texts(css(".joined")) == [
    "Quote marks joined some lines, so a tree may be missing: lines 3 to 4 were read as one row. Check for ditto marks.",
  ]
  tab.click("Load")
  expect tab.count(css(".plan .crown")) == 3
}

test "a saved file has the corners and the limits, then the streams, and then the trees" {
  rows = """
    1,Oak,20,25,16,good,
    2,Ash,33,25,14,poor,
    ,corner,50,0,,,
    ,corner,0,50,,,
    Brook,stream,0,90,,,
    Brook,stream,50,90,,,
    """
  tab = open_with_gap_limit(200)
  load(tab, "Lot.csv", headings + rows)
  pick(tab, 1)
  tab.click("Favor")
  cut(tab, [2])
  lines = """
    tag,species,x,y,dbh,quality,habitat,height,crown_radius,mark,mark_order,min_density,max_gap_feet,buffer_feet,min_canopy_inches
    ,corner,0,0,,,,,,,,0,200,25,5
    ,corner,50,50,,,,,,,,,,,
    S1,stream,0,90,,,,,,,,,,,
    S1,stream,50,90,,,,,,,,,,,
    1,Oak,20,25,16,good,,76,12.6,favored,1,,,,
    2,Ash,33,25,14,poor,,72,11.4,cut,2,,,,
    """
  expect saved_file(tab) == "\u{feff}{lines}\n".replace("\n", "\r\n")
}

test "a plot that's saved to a file loads again, with its marks and all that protects its trees" {
  tab = open_glade()
  tab.click("Cut")
  tab.click("Leave")
  tab.click("Load a plot")
  tab.click("Save the open plot")
  tab.click("Use a fresh sample")
  tab.click("Load")
  expect tab.count(css(".crown")) == 150 and tab.count(css(".crown.felled")) == 0

  tab.click("Load a plot")
  tab.add_file("Glade.csv", "text/csv", tab.downloads()[0].body)
  tab.drop_files(css(".chooser"), ["Glade.csv"])
  tab.click("Load")
  expect tab.is_visible("Glade · 0.23 acres · 5 trees") and cut_tags(tab) == ["2"]
  expect tab.texts(css(".finished li")) == ["1 kept for habitat", "1 in a stream buffer"]
}

test "a saved file brings its cuts and its limits to a browser that has other limits" {
  field = open_glade(min_density: 10, max_gap_feet: 200)
  field.click("Cut")
  field.click("Cut")
  field.click("Load a plot")
  field.click("Save the open plot")

  office = open_tab("/", browser: "office")
  preview(office, "Glade.csv", field.downloads()[0].text())
  expect office.texts(css(".preview .alert")) == [
    "Its limits take the place of yours: a density of 10 sq ft/acre, a gap of 200 ft, a buffer of 25 ft and a canopy diameter of 5 in.",
  ]
  office.click("Load")
  expect cut_tags(office) == ["2", "3"]
  expect office.is_visible("From 23.9. The limit is 10.")
}

test "a file that changes only the order of the cuts can be undone" {
  tab = open_glade()
  tab.click("Cut")
  tab.click("Cut")
  tab.reload()
  tab.click("Load a plot")
  tab.click("Save the open plot")
  drop(tab, "Test plot.csv", tab.downloads()[0].text().replace("cut,1", "cut,3"))
  tab.click("Load")
  expect tab.is_enabled("Undo")
}

test "the largest plot can be loaded and marked" {
  set_time_limit(120s)
  rows = List.filled_by(1000, n => {
    quality = if n % 7 == 0 { "good" } else { "fair" }
    mark = if n % 7 == 3 { "cut" } else { "" }
    "{n},Ash,{n % 40 * 16 + n % 3},{n / 40 * 16 + n % 5},{8 + n % 9},{quality},,{mark}\n"
  })

  tab = open_glade(min_density: 80, max_gap_feet: 30)
  preview(tab, "big.csv", "tag,species,x,y,dbh,quality,habitat,mark\n" + rows.join(""))
  tab.click("Load")
  for _ in 0..5 { tab.press("c") }
  expect tab.count(css(".crown.felled")) == 143 + 5
}
