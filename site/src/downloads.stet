// The files that the page gives out.
import browser
import csv
import ./rules/columns { Column, Landmark }
import ./rules/geometry { Point }
import ./rules/plot { Limits, Tree }
import ./rules/stakes { places_to_stake }
import ./rules/stand { Stand }
import ./views/words { tenths }

// The cells of a row that's being written. Those that aren't filled in stay blank.
type Row { cells: List<Text> = List.filled(Column.all.size, Text("")) }

// Writes the plot, its marks and its limits as rules/plot_file reads them.
pub fn plot_csv(stand: Stand) -> Text {
  var out = csv.Writer.for_people(',')
  out.write_row(Column.all.map(it => Text(it.name)))

  for at, corner in places_to_stake(stand.plot.outline()) {
    var row = landmark_row(:corner, "", corner)
    if at == 0 { row.put_limits(stand.limits) }
    out.write_row(row.cells)
  }

  var stream = 0
  for at, segment in stand.plot.streams {
    if at == 0 or stand.plot.streams[at - 1].to != segment.from {
      stream += 1
      out.write_row(landmark_row(:stream, "S{stream}", segment.from).cells)
    }

    out.write_row(landmark_row(:stream, "S{stream}", segment.to).cells)
  }

  oldest_first = stand.marks.keys()
  for index, tree in stand.plot.trees {
    var row = tree_row(tree)
    if stand.marks.get(index) is some(mark) { row.put(:mark, mark.name) }
    if oldest_first.find(index) is some(at) { row.put(:mark_order, "{at + 1}") }

    // An estimated plot has no corner to carry the limits. So each tree has them, and deleting a
    // tree's row can't lose those.
    if stand.plot.is_estimated { row.put_limits(stand.limits) }
    out.write_row(row.cells)
  }

  out.take_text()
}

fn landmark_row(landmark: Landmark, tag: Str, position: Point) -> Row {
  row_at(position, tag, landmark.name)
}

fn tree_row(tree: Tree) -> Row {
  var row = row_at(tree.position, tree.tag, tree.species)
  row.put(:dbh, tenths(tree.diameter))
  row.put(:quality, tree.quality.name)
  if tree.is_habitat { row.put(:habitat, "yes") }
  row.put(:height, tenths(tree.height))
  row.put(:crown_radius, tenths(tree.crown_radius))
  row
}

fn row_at(position: Point, tag: Str, species: Str) -> Row {
  var row = Row {}
  row.put(:tag, tag)
  row.put(:species, species)
  row.put(:x, tenths(position.x))
  row.put(:y, tenths(position.y))
  row
}

fn Row.put(edit self, column: Column, take text: Text) { @cells[Int(column)] = text }

fn Row.put_limits(edit self, limits: Limits) {
  @put(:min_density, "{limits.min_density}")
  @put(:max_gap_feet, "{limits.max_gap_feet}")
  @put(:buffer_feet, "{limits.buffer_feet}")
  @put(:min_canopy_inches, "{limits.min_canopy_inches}")
}

// Excel needs the byte-order mark to read the file as UTF-8.
pub fn download(name: Str, text: Str) { Files.download(File(["\u{feff}{text}"], "{name}.csv")) }
