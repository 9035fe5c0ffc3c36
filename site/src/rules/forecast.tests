import ./fixtures { stand_of, tree_at }

test "a forecast has the trees that are crowded or sheltered, but none that's cut or far away" {
  var stand = stand_of([
    tree_at(50, 50), tree_at(50, 80), tree_at(30, 50, :good), tree_at(60, 50), tree_at(5, 5),
  ])
  stand.set_mark(3, :cut)
  effects = effects_of_cutting(stand, 0)
  expect effects == [
    Effect { index: 2, light_now: 85, light_after: 100, open_now: 5, open_after: 8 },
    Effect { index: 1, light_now: 100, light_after: 100, open_now: 7, open_after: 8 },
  ]
}

test "a stand with no good tree has no average light" {
  stand = stand_of([tree_at(50, 50)])
  expect light_on_good_trees(stand, conditions_in(stand)) is none
}

test "a tree over the line takes light and gives shelter, but isn't in the averages or the counts" {
  stand = stand_of([tree_at(95, 50, :good), tree_at(105, 50, :good), tree_at(180, 50, :good)])
  conditions = conditions_in(stand)
  expect light_on_good_trees(stand, conditions) == 66 and conditions[0].sides_open < 8
  expect conditions[2].sides_open == 8 and not conditions[2].is_at_risk
  expect effects_of_cutting(stand, 0).map(it => (it.index, it.light_after)) == [(1, 100)]
}
