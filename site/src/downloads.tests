import json
import ./rules/fixtures { Grove, at, ell, grown_plot, loose, numbered, plot_within, tree_at }
import ./rules/geometry { Segment }
import ./rules/plot { Limits }
import ./rules/plot_file { read_survey }
import ./rules/stand { Mark }
import ./rules/work { Work }
import ./sample { sample_plot }

test "a plot reads back as it was written" {
  var plot = sample_plot()
  plot.trees[0].tag = "=1, \"a\""
  plot.streams.push(Segment { from: at(0, 0), to: at(-5, 9) })
  var stand = Stand(plot, loose)
  stand.set_mark(3, :favored)
  survey = read_survey(plot.name, plot_csv(stand))
  expect survey.plot == plot and survey.marks == stand.marks
}

test "a boundary reads back with its corners in order, and with the limits" {
  plot = plot_within(each(ell(), ell().reversed()), [tree_at(20, 25)])
  survey = read_survey(plot.name, plot_csv(Stand(plot, loose)))
  expect survey.plot == plot and survey.limits == loose
}

// The JSON is all that the browser keeps, so this covers whatever is added to Work later.
test "a file keeps all that the browser does, whatever limits it's loaded under" (
  grove: Grove,
  verdicts: List<(u8, Mark)>,
  chosen: Limits,
  current: Limits,
  has_corners: Bool,
) {
  if grove.is_empty() { return }
  var plot = grown_plot(grove)
  plot.trees = numbered(plot.trees)
  if not has_corners {
    rows = plot_csv(Stand(plot, loose)).lines().filter(row => not row.contains("corner"))
    plot = read_survey(plot.name, rows.join("\n")).plot
  }

  expect plot.is_estimated != has_corners
  marks = Map.of(verdicts, ((tree, mark)) => (Int(tree) % grove.size, mark))
  work = Work.within(each(chosen, loose), Frozen.of(plot), marks)
  loaded = read_survey(plot.name, plot_csv(work.stand())).work(current)
  expect json.encode(loaded) == json.encode(work)
}
