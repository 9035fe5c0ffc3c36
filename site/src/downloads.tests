import ./rules/fixtures { at, loose }
import ./rules/geometry { Segment }
import ./rules/plot_file { read_survey }
import ./sample { sample_plot }

test "a plot reads back as it was written" {
  var plot = sample_plot()
  plot.trees[0].tag = "=1, \"a\""
  plot.streams.push(Segment { from: at(0, 0), to: at(-5, 9) })
  var stand = Stand(plot, loose)
  stand.set_mark(3, :favored)
  survey = read_survey(plot.name, plot_csv(stand))
  expect survey.plot == plot and survey.marks == stand.marks
}
