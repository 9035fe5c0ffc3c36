// Makes a plot, with its marks and its limits, of the rows of a spreadsheet's CSV.
import csv
import ./geometry { Point, Segment, foot }
import ./plot { Limits, Plot, Tree }
import ./rows { JoinedRow, Unreadable, read_rows, unreadable }
import ./stakes { outline_around, outline_from }
import ./stand { Mark }
import ./work { Work }

// A tree that's farther than this over the line is probably mistyped.
pub const max_feet_beyond = 100

// `unmarked` has the trees over the line whose marks were dropped.
pub data Survey {
  plot: Plot,
  marks: Map<Int, Mark>,
  limits: Limits? = none,
  unused_columns: List<Text> = [],
  unmarked: List<Tree> = [],
  joined_rows: List<JoinedRow> = [],
}

// The work that loading this survey gives, on a page whose limits are now `current`.
pub fn Survey.work(self, current: Limits) -> Work {
  Work.within(@limits else current, Frozen.of(@plot), @marks)
}

// Whether loading it would put other limits in place of these.
pub fn Survey.replaces(self, current: Limits) -> Bool { @limits is some(own) and own != current }

pub fn read_survey(name: Str, text: Str) -> Survey {
  rows = read_rows(text) catch csv.ParseError(e) { fail unreadable("This isn't valid CSV: {e}.") }
  if rows.trees.is_empty() { fail unreadable("There are no trees in it.") }

  outline = if rows.stakes.is_empty() {
    outline_around(rows.trees)
  } else {
    outline_from(rows.stakes) catch bad { fail unreadable(bad.why) }
  }

  streams = rows.streams.values().flat_map(points => segments_through(points))
  plot = Plot(name, outline, rows.trees, streams)
  check_trees_beyond(plot)

  is_own = plot.trees.map(tree => plot.footing_of(tree) != :over_line)
  kept = rows.verdicts.filter(it => is_own[it.index])
  unmarked = rows.verdicts.filter(it => not is_own[it.index]).map(it => plot.trees[it.index])
  Survey {
    plot,
    marks: Map.of(kept.sorted_by(it => it.order), it => (it.index, it.mark)),
    limits: rows.limits,
    unused_columns: rows.unused_columns,
    unmarked,
    joined_rows: rows.joined_rows,
  }
}

fn check_trees_beyond(plot: Plot) {
  beyond = plot.trees_with(:over_line)
  problems: List<Text> = beyond
    .filter(tree => not plot.is_near_boundary(tree.position, max_feet_beyond * foot))
    .map(
      tree => "Tree {tree.tag} is more than {max_feet_beyond} feet beyond the boundary. Check its x and y."
    )
  if not problems.is_empty() { fail Unreadable { problems } }
  if beyond.size == plot.trees.size {
    fail unreadable("There's no tree on the plot. They're all beyond its boundary.")
  }
}

// If each point of a stream had a tag of its own, the banks between them would have no buffer.
fn segments_through(points: [Point]) -> List<Segment> {
  if points.size < 2 {
    fail unreadable("A stream needs two or more rows with the same tag.")
  }

  List.filled_by(points.size - 1, at => Segment { from: points[at], to: points[at + 1] })
}
