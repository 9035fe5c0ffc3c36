import ./fixtures { Grove, grown_plot, loose, square_plot, stand_of, tree_at }

test "only the cut trees are harvested, and each is counted by its species and its size" {
  var stand = stand_of([
    tree_at(40, 40, :poor, inches: 12),
    tree_at(50, 50, :good, inches: 16, height: 64, species: "Red oak"),
    tree_at(60, 60, :good, inches: 15, species: "Red oak"),
  ])
  stand.set_mark(0, :cut)
  stand.set_mark(1, :cut)
  stand.set_mark(2, :leave)
  all = tally_all(stand)
  expect (all.trees_cut, all.board_feet, all.cords, all.stems_left()) == (2, 177, 0.25, 22_500)
  expect species_of(stand) == ["Red oak", "Red maple"]
  expect tally_species(stand, "Red maple").trees_left() == 0
  expect SizeClass.all.map(size => tally_size(stand, size).trees_before) == [0, 0, 0, 1, 2, 0]
}

test "a tree over the line is in no count and no species, and a line tree is" {
  stand = stand_of([tree_at(100, 50), tree_at(101, 50, inches: 30, species: "Ash")])
  expect tally_all(stand) == Tally { trees_before: 1, stems_before: 14_400 }
  expect species_of(stand) == ["Red maple"]
}

test "each size class begins and ends where its label says" {
  diameters = [49, 50, 79, 80, 109, 110, 149, 150, 199, 200]
  stand = stand_of(diameters.map(diameter => Tree { ..tree_at(50, 50), diameter }))
  expect SizeClass.all.map(size => tally_size(stand, size).trees_before) == [1, 2, 2, 2, 2, 1]
}

test "the sizes add up to the whole stand" (grove: Grove) {
  var stand = Stand(grown_plot(grove), loose)
  for index in 0..grove.size by 2 {
    stand.set_mark(index, :cut) catch _ { continue }
  }

  sizes = SizeClass.all.map(size => tally_size(stand, size))
  expect sizes.sum(it => it.trees_left()) == grove.size - stand.marks.size
  expect sizes.sum(it => it.board_feet) == tally_all(stand).board_feet
}

test "a plot's stock leaves out the trees over the line, and has those on it" {
  // Each 12-inch stem adds 3.42 square feet to the acre.
  trees = [tree_at(50, 50), tree_at(100, 50, is_habitat: true), tree_at(101, 50, is_habitat: true)]
  expect stock_on(square_plot(trees)) == Stock { trees: 2, habitat_trees: 1, density: 6842 }
}
