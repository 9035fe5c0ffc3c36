// Reads the cells of a plot's CSV, row by row. Most rows are trees. A row whose species is "stream"
// is a point along the stream that its tag names, and one whose species is "corner" is a stake. A
// file that the page saved also has the limits, and the order in which the marks were given.
import csv
import unicode
import ./columns { Column, Landmark, columns_with }
import ./geometry { Point, foot, max_coordinate }
import ./plot {
  BufferFeet, CanopyInches, GapFeet, Limits, MinDensity, Quality, Tree, crown_radii, diameters,
  heights,
}
import ./range { Range }
import ./stakes { Stake }
import ./stand { Mark }
import ./timber { usual_crown_radius, usual_height }

// Each verdict compares every pair of trees, so a larger plot would be slow to mark.
pub const max_trees = 1000

// The lines of a file that were read as one row, because quote marks had line breaks between them.
pub data JoinedRow { first: Int, last: Int }

pub data Unreadable { problems: List<Text> }

type BadRow { why: Text }

// `index` is that of the tree, and `order` is from its mark_order.
pub data Verdict { index: Int, mark: Mark, order: Int }

// What the rows say, before any plot is made of them.
//
// `uncounted_lines` is how many lines so far have ended in a lone CR between quote marks, which the
// reader leaves out of its line numbers.
pub data Rows {
  unused_columns: List<Text> = [],
  joined_rows: List<JoinedRow> = [],
  uncounted_lines: Int = 0,
  trees: List<Tree> = [],
  verdicts: List<Verdict> = [],
  limits: Limits? = none,
  stakes: List<Stake> = [],
  streams: Map<Text, List<Point>> = Map(),
}

const limit_columns = columns_with(:limit)

pub fn unreadable(problem: Str) -> Unreadable { Unreadable { problems: [problem] } }

// A file with any bad row is refused whole, since a missing tree would skew all that's around it.
pub fn read_rows(text: Str) -> Rows {
  separator = csv.guess_separator(text)
  repaired = csv.repair(text, separator)
  var row = csv.named_reader(repaired, separator)
  var rows = Rows {}, problems = List<Text>()
  rows.note_if_joined(row.line, row.names)
  row.rename_columns(name => tidied(name).lower_ascii())
  missing = columns_with(:required).map(it => Text(it.name)).filter(name => not row.names.has(name))
  if not missing.is_empty() {
    fail unreadable("The first row needs these headings: {missing.join(", ")}.")
  }

  rows.unused_columns = row.names.filter(name => name != "" and Column.from_name(name) is none)
  while row.next() {
    rows.note_if_joined(row.line, row.row)
    if row.row.all(it => unicode.trim(it).is_empty()) { continue }
    rows.add(row) catch bad { problems.push("Line {row.line}: {bad.why}.") }
    if rows.trees.size > max_trees {
      fail unreadable("It has over {max_trees.with_commas()} trees. Split it into smaller plots.")
    }
  }

  if not problems.is_empty() { fail Unreadable { problems } }
  rows
}

// Two ditto marks read just as a note of several lines does, and swallow the rows between them.
fn Rows.note_if_joined(edit self, line: Int, cells: [Text]) {
  // The reader takes CR CR LF for one line break, as it does CR LF. A file has those when Windows
  // has added a CR to lines that had one already.
  text = cells.join(",").replace("\r\r\n", "\n").replace("\r\n", "\n")
  breaks = text.bytes.count(it => it is '\n' | '\r')
  first = line + @uncounted_lines
  if breaks > 0 { @joined_rows.push(JoinedRow { first, last: first + breaks }) }
  @uncounted_lines += text.bytes.count(it => it == '\r')
}

fn Rows.add(edit self, row: csv.Reader) {
  places = Range { least: -max_coordinate / foot, most: max_coordinate / foot }
  position = Point { x: tenths(row, :x, places), y: tenths(row, :y, places) }

  if read_limits(row) is some(limits) {
    if @limits is some(earlier) and earlier != limits {
      fail BadRow { why: "its limits aren't the same as an earlier row's" }
    }

    @limits = limits
  }

  match Landmark.from_name(cell(row, :species).lower_ascii()) {
    some(:corner) => @stakes.push(Stake { position, line: row.line })
    some(:stream) => @streams.get_or_insert(unicode.name_key(cell(row, :tag)), []).push(position)
    none => {
      tree = read_tree(row, position)
      if @trees.any(other => other.tag == tree.tag) {
        fail BadRow { why: "tag {tree.tag} is used twice" }
      }

      if read_mark(row) is some(mark) {
        @verdicts.push(Verdict { index: @trees.size, mark, order: read_order(row) })
      }

      @trees.push(tree)
    }
  }
}

fn read_tree(row: csv.Reader, position: Point) -> Tree {
  (tag, species) = (cell(row, :tag), capitalized(cell(row, :species)))
  if tag.is_empty() or species.is_empty() {
    fail BadRow { why: "a tree needs a tag and a species" }
  }

  diameter = tenths(row, :dbh, diameters)
  height = if cell(row, :height).is_empty() {
    usual_height(diameter)
  } else {
    tenths(row, :height, heights)
  }

  crown_radius = if cell(row, :crown_radius).is_empty() {
    usual_crown_radius(species, diameter)
  } else {
    tenths(row, :crown_radius, crown_radii)
  }

  quality = Quality.from_name(cell(row, :quality).lower_ascii())
    else fail BadRow { why: "quality must be good, fair or poor" }
  is_habitat = match cell(row, :habitat).lower_ascii() {
    "yes" | "y" | "x" | "true" | "1" => true
    "no" | "n" | "" | "false" | "0" => false
    else => fail BadRow { why: "habitat must be yes, no or blank" }
  }

  Tree { tag, species, position, diameter, height, crown_radius, quality, is_habitat }
}

fn read_mark(row: csv.Reader) -> Mark? {
  word = cell(row, :mark).lower_ascii()
  mark = Mark.from_name(word)
  if mark is none and word != "" {
    fail BadRow { why: "mark must be cut, leave, favored or blank" }
  }

  mark
}

// A mark with no number, such as one that she added in a spreadsheet, counts as the latest.
fn read_order(row: csv.Reader) -> Int {
  number = cell(row, :mark_order)
  if number.is_empty() { return Int.max_value() }
  number.to_int() else fail BadRow { why: "mark_order must be a whole number or blank" }
}

fn read_limits(row: csv.Reader) -> Limits? {
  if limit_columns.all(column => cell(row, column).is_empty()) { return none }
  if limits_in(row) is some(limits) { return limits }
  names = limit_columns.map(it => Text(it.name)).join(", ")
  fail BadRow { why: "{names} must all be whole numbers that the Limits form accepts" }
}

fn limits_in(row: csv.Reader) -> Limits? {
  limits = Limits {
    min_density: try MinDensity.of(try cell(row, :min_density).to_int()),
    max_gap_feet: try GapFeet.of(try cell(row, :max_gap_feet).to_int()),
    buffer_feet: try BufferFeet.of(try cell(row, :buffer_feet).to_int()),
  }

  // A file that an earlier version saved has only those three.
  canopy = cell(row, :min_canopy_inches)
  if canopy.is_empty() { return limits }
  Limits { ..limits, min_canopy_inches: try CanopyInches.of(try canopy.to_int()) }
}

fn cell(row: csv.Reader, column: Column) -> Text {
  tidied(csv.unescape_formula(unicode.trim(row.get(column.name) else "")))
}

// Cells that look the same on the page have to be equal, whatever spaces and accents they were
// typed with.
fn tidied(text: Str) -> Text { unicode.nfc(unicode.words(unicode.trim(text)).join(" ")) }

fn tenths(row: csv.Reader, column: Column, range: Range) -> Int {
  range.tenths_in(cell(row, column))
    else fail BadRow { why: "{column.name} must be a number {range.in_words()}" }
}

// "RED OAK" and "red oak" are one species.
fn capitalized(name: Str) -> Text {
  var text = ""
  for letter in unicode.lower(name).chars {
    text.push_char(if text.is_empty() { unicode.title_char(letter) } else { letter })
  }

  text
}
