import ./fixtures { stand_of, tree_at }

test "a neighbor shelters the sides that face it, until it's cut" {
  var stand = stand_of([tree_at(50, 50), tree_at(70, 50), tree_at(50, 80)])
  expect open_sides(stand, 0) == [:s, :sw, :w, :nw]
  expect open_sides(stand, 0, without: 2) == [:n, :s, :sw, :w, :nw]
  stand.set_mark(1, :cut)
  expect open_sides(stand, 0) == [:ne, :e, :se, :s, :sw, :w, :nw]
}

test "a short neighbor gives no shelter" {
  expect open_sides(stand_of([tree_at(50, 50), tree_at(70, 50, height: 44)]), 0).size == 8
  expect open_sides(stand_of([tree_at(50, 50), tree_at(70, 50, height: 45)]), 0).size == 5
}

test "a slender stem is at risk sooner than a stout one" {
  (slender, stout) = (tree_at(0, 0, inches: 9), tree_at(0, 0, inches: 10))
  expect [1, 2, 3, 4].map(sides => wind_risk(slender, sides)) == [:low, :moderate, :moderate, :high]
  expect [3, 4, 6, 7].map(sides => wind_risk(stout, sides)) == [:low, :moderate, :moderate, :high]
}
