import ./fixtures { at, loose, square_plot, stand_of, tree_at }
import ./geometry { Segment }

// Each of these 12-inch stems adds 3.42 square feet to the acre.
fn row_of_four() -> List<Tree> { [35, 45, 55, 65].map(x => tree_at(x, 50)) }

test "a habitat tree and a tree in the buffer can be favored, but not cut" {
  trees = [tree_at(50, 50, is_habitat: true), tree_at(10, 50), tree_at(11, 50)]
  plot = square_plot(trees, streams: [Segment { from: at(0, 0), to: at(0, 100) }])
  var stand = Stand(plot, Limits { ..loose, buffer_feet: 10 })
  expect stand.set_mark(0, :cut) fails :habitat
  expect stand.set_mark(1, :cut) fails :buffer
  stand.set_mark(1, :favored)
  stand.set_mark(2, :cut)
  expect stand.marks.values() == [:favored, :cut]
}

test "cuts stop at the density, and taking one back makes room for another" {
  var stand = stand_of(row_of_four(), Limits { ..loose, min_density: 10 })
  stand.set_mark(0, :cut)
  expect stand.density(:whole_plot) == 10_263
  expect stand.set_mark(1, :cut) fails :density
  stand.set_mark(0, none)
  stand.set_mark(1, :cut)
}

test "the density holds in both zones, and the whole plot is named if both would fall short" {
  // Half the plot is buffer. A cut leaves 20.5 outside it, and 10.2 overall if it's bare.
  streams = [Segment { from: at(0, 0), to: at(0, 100) }]
  (in_buffer, min_density, obstacle): (Int, Int, Obstacle?) = each(
    (0, 10, none),
    (0, 11, :density),
    (0, 21, :density),
    (9, 20, none),
    (9, 21, :density_outside),
  )
  trees = [60, 70, 80, 90].map(x => tree_at(x, 50)) + List.filled(in_buffer, tree_at(10, 50))
  stand =
    Stand(square_plot(trees, streams: streams), Limits { ..loose, min_density, buffer_feet: 50 })
  expect stand.obstacle(0) == obstacle
}

test "two cuts that are each allowed can't be made together if they'd open a gap" {
  ring = [tree_at(25, 50), tree_at(75, 50), tree_at(50, 25), tree_at(50, 75)]
  twins = [tree_at(50, 50), tree_at(50, 50)]
  var stand = stand_of(twins[..] + ring, Limits { ..loose, max_gap_feet: 29 })
  expect stand.obstacle(1) is none
  stand.set_mark(0, :cut)
  expect stand.set_mark(1, :cut) fails :gap

  // The opening is exactly 30 feet across, which isn't beyond a limit of 30.
  wider = Stand.from_allowed_marks(stand.plot, Limits { ..loose, max_gap_feet: 30 }, stand.marks)
  expect wider.obstacle(1) is none
}

test "tighter limits take back the latest cuts, and keep the other verdicts" {
  var stand = stand_of(row_of_four())
  stand.set_mark(0, :leave)
  stand.set_mark(2, :cut)
  stand.set_mark(0, :cut)
  stand.set_mark(3, :favored)
  tighter = Stand.from_allowed_marks(stand.plot, Limits { ..loose, min_density: 10 }, stand.marks)
  expect tighter.marks.keys() == [2, 3]
}

test "a mark that's refused or names no tree doesn't stop the ones after it" {
  plot = square_plot([tree_at(20, 50, is_habitat: true)][..] + row_of_four())
  given = [(-1, Mark.cut), (0, Mark.cut), (5, Mark.leave), (4, Mark.cut), (1, Mark.leave)]
  stand = Stand.from_allowed_marks(plot, loose, Map.of(given, it => it))
  expect stand.marks.keys() == [4, 1] and stand.marks.values() == [:cut, :leave]
}

test "a tree over the line takes no mark, however it's given" {
  var stand = stand_of([tree_at(50, 50), tree_at(101, 50, is_habitat: true)])
  mark = each(Mark.all)
  expect stand.set_mark(1, mark) fails :over_line
  expect Stand.from_allowed_marks(stand.plot, loose, Map.of([1], it => (it, mark))).marks.is_empty()
}

test "trees over the line pay for no cut, in either zone" {
  streams = [Segment { from: at(0, 0), to: at(0, 100) }]
  beyond = List.filled(9, tree_at(110, 50, inches: 30))
  (in_buffer, obstacle) = each((0, Obstacle.density), (9, Obstacle.density_outside))
  trees = [60, 70, 80, 90].map(x => tree_at(x, 50)) + List.filled(in_buffer, tree_at(10, 50))
  limits = Limits { ..loose, min_density: 21, buffer_feet: 50 }
  expect Stand(square_plot(trees + beyond, streams: streams), limits).obstacle(0) == obstacle
}

test "a tree over the line doesn't put a buffer on the plot, or ground outside one" {
  streams = [Segment { from: at(130, 0), to: at(130, 100) }]
  plot = square_plot([tree_at(50, 50), tree_at(120, 50), tree_at(-50, 50)], streams: streams)
  expect Stand(plot, Limits { ..loose, buffer_feet: 25 }).buffer_cover() == :nothing
  expect Stand(plot, Limits { ..loose, buffer_feet: 140 }).buffer_cover() == :all_of_it
}
