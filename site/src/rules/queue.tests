import ./fixtures { Grove, Sketch, grown_plot, loose, plot_within, stand_of, tree_at, untangled }
import ./geometry { Point, foot }
import ./plot { CanopyInches, Limits, Tree }

fn order(stand: Stand) -> List<Int> { queue_for(stand).ready.map(it => it.index) }

test "the tree that most crowds a good neighbor comes first, until it has a verdict" {
  var stand = stand_of([tree_at(50, 50, :good), tree_at(70, 50), tree_at(40, 50), tree_at(5, 5)])
  expect queue_for(stand).ready[0] == Suggestion { index: 2, neighbor: 0, urgency: 500 }
  expect order(stand) == [2, 1]
  stand.set_mark(2, each(Mark.cut, Mark.leave))
  expect order(stand) == [1]
}

test "favoring a tree brings its rivals to the front" {
  var stand = stand_of([tree_at(20, 20, :good), tree_at(30, 20), tree_at(80, 80), tree_at(65, 80)])
  expect order(stand) == [1]
  stand.set_mark(2, :favored)
  expect order(stand) == [3, 1]
}

test "nothing is suggested for the sake of a tree that's been cut" {
  var stand = stand_of([tree_at(50, 50, :good), tree_at(60, 50), tree_at(40, 50)])
  stand.set_mark(0, :cut)
  expect order(stand) == []
}

test "a good tree isn't given up for a smaller one, unless that's favored" {
  var stand = stand_of([tree_at(50, 50, :good, inches: 20), tree_at(60, 50, :good)])
  expect order(stand) == [1]
  stand.set_mark(1, :favored)
  expect order(stand) == [0]
}

test "the worst rival is passed over if it's a habitat tree" {
  stand = stand_of([tree_at(50, 50, :good), tree_at(55, 50, is_habitat: true), tree_at(30, 50)])
  expect order(stand) == [2]
  expect queue_for(stand).held == [:habitat]
}

test "a tree over the line is neither suggested nor held, and nothing is suggested for its sake" {
  (good_x, rival_x) = each((95, 105), (105, 95))
  stand = stand_of([tree_at(good_x, 50, :good), tree_at(rival_x, 50)])
  expect queue_for(stand) == Queue { ready: [], held: [] }
}

expect order(stand_of([])) == []

// This and the next two measure a stand again in floating point, sharing no code with the rules.
fn basal_area(trees: [Tree]) -> F64 {
  square_feet = trees.sum(tree => 3.14159265 * (F64(tree.diameter) / 240.0).powi(2))
  square_feet * 43_560.0 / 3600.0
}

// The grove's stream runs 50 feet, from (60, 20) to (30, 60), and its buffer is 5 feet. The
// boundary takes 16.7 and 9.4 square feet off that band's corners, and the round ends add 19.6.
fn basal_area_outside(trees: [Tree]) -> F64 {
  outside = trees.filter(tree => {
    (east, north) = (F64(tree.position.x) / 10.0 - 60.0, F64(tree.position.y) / 10.0 - 20.0)
    along = (0.8 * north - 0.6 * east).clamp(0.0, 50.0)
    (east + 0.6 * along).hypot(north - 0.8 * along) > 5.000001
  })

  basal_area(outside) * 3600.0 / (3600.0 - 493.6)
}

fn feet_to_nearest_crown(trees: [Tree], x: Int, y: Int) -> F64 {
  var nearest = F64.infinity()
  for tree in trees {
    to_stem = F64(tree.position.x - 10 * x).hypot(F64(tree.position.y - 10 * y))
    nearest = min(nearest, (to_stem - F64(tree.crown_radius)) / 10.0)
  }

  nearest
}

test "cutting all that's suggested does none of the harm that the limits forbid" (
  grove: Grove,
  canopy: CanopyInches,
) {
  limits = Limits { min_density: 40, max_gap_feet: 24, buffer_feet: 5, min_canopy_inches: canopy }
  var stand = Stand(grown_plot(grove), limits)
  while queue_for(stand).ready.first() is some(next) { stand.set_mark(next.index, :cut) }

  before = stand.plot.trees
  after =
    List.filled_by(before.size, it => it).filter(it => not stand.is_cut(it)).map(it => before[it])
  expect after.count(tree => tree.is_habitat) == before.count(tree => tree.is_habitat)
  expect basal_area(after) >= min(40.0, basal_area(before))
  expect basal_area_outside(after) >= min(40.0, basal_area_outside(before))
  expect_no_new_gap(before, after)
  expect_no_new_gap(
    before.filter(it => it.diameter >= 10 * canopy),
    after.filter(it => it.diameter >= 10 * canopy),
  )
}

fn expect_no_new_gap(before: [Tree], after: [Tree]) {
  for x in 0..=60 by 3 {
    for y in 0..=60 by 3 {
      expect feet_to_nearest_crown(after, x, y) <= 12.0
        or feet_to_nearest_crown(before, x, y) > 12.0
    }
  }
}

fn feet_to_boundary(corners: [Point], point: Point) -> F64 {
  var nearest = F64.infinity()
  for index, from in corners {
    to = corners[(index + 1) % corners.size]
    (run_x, run_y) = (F64(to.x - from.x), F64(to.y - from.y))
    (east, north) = (F64(point.x - from.x), F64(point.y - from.y))
    way = ((east * run_x + north * run_y) / (run_x * run_x + run_y * run_y)).clamp(0.0, 1.0)
    nearest = min(nearest, (east - way * run_x).hypot(north - way * run_y) / 10.0)
  }

  nearest
}

test "cutting all that can be cut does no harm within any boundary" (grove: Grove, sketch: Sketch) {
  corners = untangled(sketch, 5 * foot) else return
  before = grown_plot(grove).trees
  plot = plot_within(corners, before)
  var stand = Stand(plot, Limits { min_density: 40, max_gap_feet: 24, min_canopy_inches: 1 })
  var after = List<Tree>()
  for index, tree in before {
    stand.set_mark(index, :cut) catch _ {
      after.push(tree)
      continue
    }

    expect plot.has(tree.position)
    expect feet_to_boundary(corners, tree.position) > F64(tree.diameter) / 240.0
  }

  own_area = basal_area(after.filter(tree => plot.has(tree.position))) * 3600.0
  expect stand.marks.is_empty() or own_area / (F64(plot.twice_area()) / 200.0) >= 40.0
  for x in 0..=60 {
    for y in 0..=60 {
      if plot.has(Point { x: x * foot, y: y * foot })
          and feet_to_nearest_crown(before, x, y) <= 12.0 {
        expect feet_to_nearest_crown(after, x, y) <= 12.0
      }
    }
  }
}
