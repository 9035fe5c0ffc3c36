import ./fixtures { Grove, grown_plot, loose, stand_of, tree_at }

test "crowding grows with the overlap and with the rival's height" {
  // The growing space is 30 feet across, and a crown 10 feet away reaches over half of it.
  tree = tree_at(50, 50)
  expect crowding(tree_at(60, 50), tree) == 500
  expect crowding(tree_at(72, 50), tree) == 100
  expect crowding(tree_at(75, 50), tree) == 0
  by_height = [30, 45, 75, 120].map(height => Int(crowding(tree_at(60, 50, height: height), tree)))
  expect by_height == [0, 250, 750, 750]
}

test "a narrow crown can't take more than its own width" {
  expect crowding(tree_at(50, 50, radius: 3), tree_at(50, 50)) == 200
}

test "a cut tree stops taking light, but one that's left or favored doesn't" {
  var stand = stand_of([tree_at(50, 50), tree_at(60, 50), tree_at(40, 50)])
  stand.set_mark(1, :leave)
  stand.set_mark(2, :favored)
  expect light_percent(stand, 0) == 50
  stand.set_mark(1, :cut)
  expect light_percent(stand, 0) == 66
  expect light_percent(stand, 0, without: 2) == 100
}

test "a cut darkens no tree, and gives each the light that was forecast" (seedlings: Grove) {
  var stand = Stand(grown_plot(seedlings), loose)
  for cut in 0..seedlings.size {
    before = copy stand
    stand.set_mark(cut, :cut) catch _ { continue }
    for index in 0..seedlings.size {
      expect light_percent(stand, index) >= light_percent(before, index)
      expect light_percent(stand, index) == light_percent(before, index, without: cut)
    }
  }
}
