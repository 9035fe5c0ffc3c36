import ./fixtures { Grove, grown_plot, loose }
import ./tally { tally_all }

test "the list has one row for each painted tree, and adds up to the harvest" (grove: Grove) {
  var stand = Stand(grown_plot(grove), loose)
  for index in 0..grove.size {
    stand.set_mark(index, Mark.all[index % 3]) catch _ { continue }
  }

  (rows, harvest) = (marking_list(stand), tally_all(stand))
  expect rows.size == stand.marks.count((_, mark) => mark != :leave)
  expect rows.count(row => row.mark == "Cut") == harvest.trees_cut
  expect rows.sum(row => row.board_feet) == harvest.board_feet
  expect rows.sum(row => row.cords.units) == harvest.cords.units
}
