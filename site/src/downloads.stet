// The files that the page gives out.
import browser
import csv
import ./rules/geometry { Point }
import ./rules/plot { Limits, Plot }
import ./rules/stand { Stand }
import ./views/words { tenths }

// Writes the plot, its marks and its limits as rules/plot_file reads them.
pub fn plot_csv(stand: Stand) -> Text {
  var out = csv.Writer.for_people(',')
  out.write_row([
    "tag", "species", "x", "y", "dbh", "quality", "habitat", "height", "crown_radius", "mark",
    "mark_order", "min_density", "max_gap_feet", "buffer_feet", "min_canopy_inches",
  ])

  // An estimated plot is written with no corners, so the same trees give the same estimate. Each of
  // them then has the limits, so that deleting a tree's row can't lose those.
  limits_by_trees = if stand.plot.is_estimated { some(stand.limits) } else { none }
  for at, corner in corners_to_write(stand.plot) {
    out.write_row(
      point_row("", "corner", corner, limits: if at == 0 { stand.limits } else { none })
    )
  }

  var stream = 0
  for at, segment in stand.plot.streams {
    if at == 0 or stand.plot.streams[at - 1].to != segment.from {
      stream += 1
      out.write_row(point_row("S{stream}", "stream", segment.from))
    }

    out.write_row(point_row("S{stream}", "stream", segment.to))
  }

  oldest_first = stand.marks.keys()
  for index, tree in stand.plot.trees {
    cells: List<Text> = [
      tree.tag,
      tree.species,
      tenths(tree.position.x),
      tenths(tree.position.y),
      tenths(tree.diameter),
      tree.quality.name,
      if tree.is_habitat { "yes" } else { "" },
      tenths(tree.height),
      tenths(tree.crown_radius),
      stand.marks.get(index)?.name else "",
      oldest_first.find(index).map(at => "{at + 1}") else "",
    ]
    out.write_row(cells + limit_cells(limits_by_trees))
  }

  out.take_text()
}

fn corners_to_write(plot: Plot) -> List<Point> {
  if plot.is_estimated { return [] }
  if not plot.corners.is_empty() { return plot.corners }
  [
    Point { x: plot.bounds.west, y: plot.bounds.south },
    Point { x: plot.bounds.east, y: plot.bounds.north },
  ]
}

fn point_row(tag: Str, kind: Str, point: Point, limits: Limits? = none) -> List<Text> {
  place: List<Text> = [tag, kind, tenths(point.x), tenths(point.y), "", "", "", "", "", "", ""]
  place + limit_cells(limits)
}

fn limit_cells(limits: Limits?) -> List<Text> {
  given = limits else return ["", "", "", ""]
  [
    "{given.min_density}",
    "{given.max_gap_feet}",
    "{given.buffer_feet}",
    "{given.min_canopy_inches}",
  ]
}

// Excel needs the byte-order mark to read the file as UTF-8.
pub fn download(name: Str, text: Str) { Files.download(File(["\u{feff}{text}"], "{name}.csv")) }
