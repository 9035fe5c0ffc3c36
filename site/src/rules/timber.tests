import unicode
import ./fixtures { tree_at }
import ./plot { Quality }

test "sawtimber is close to the published table" {
  // The table gives 180 board feet for two logs at 16 inches, and 56 for one log at 12 inches.
  expect volume_of(tree_at(0, 0, :good, inches: 16, height: 64)) == Volume { board_feet: 177 }
  expect volume_of(tree_at(0, 0, :fair, inches: 12, height: 59)) == Volume { board_feet: 56 }
}

test "a poor or small stem is cordwood, and a sapling is nothing" {
  // That's 0.785 square feet × 60 feet × 0.42 / 80.
  expect volume_of(tree_at(0, 0, :poor, inches: 12)) == Volume { cords: 0.25 }
  expect volume_of(tree_at(0, 0, :good, inches: 10)) == Volume { cords: 0.17 }
  expect volume_of(tree_at(0, 0, :good, inches: 4)) == Volume {}
}

test "a conifer makes sawlogs at a smaller size" {
  expect volume_of(tree_at(0, 0, inches: 9, species: "White Pine")).board_feet > 0
  expect is_conifer("Douglas-fir") and is_conifer("Pine, red") and not is_conifer("Fire cherry")
}

test "a conifer is known through any punctuation, and by its one-word names" {
  species =
    each("Pine(white)", "Spruce/fir", "E.hemlock", "White_pine", "Baldcypress", "Arborvitae")
  expect volume_of(tree_at(0, 0, inches: 10, species: species)).board_feet > 0
}

test "whatever isn't a letter divides the words of a name" (between: Char) {
  expect is_conifer("Red{between}pine") == not unicode.is_letter(between)
  expect is_conifer("Fir{between}noble") == not unicode.is_letter(between)
}

type Product = sawlogs | cordwood | nothing

fn product_of(species: Str, quality: Quality, diameter: Diameter, height: Height) -> Product {
  volume = volume_of(Tree { ..tree_at(0, 0, quality, species: species), diameter, height })
  expect volume.board_feet == 0 or volume.cords == 0
  if volume.board_feet > 0 { :sawlogs } else if volume.cords > 0 { :cordwood } else { :nothing }
}

// Each pair of rows is a tenth of an inch or of a foot apart, on either side of a threshold.
test product_of {
  "Red oak", :good, 109, 600 => :cordwood
  "Red oak", :good, 110, 600 => :sawlogs
  "Hemlock", :fair, 89, 600  => :cordwood
  "Hemlock", :fair, 90, 600  => :sawlogs
  "Red oak", :poor, 49, 600  => :nothing
  "Red oak", :poor, 50, 600  => :cordwood
  "Red oak", :good, 160, 319 => :cordwood
  "Red oak", :good, 160, 320 => :sawlogs
  "Red oak", :fair, 160, 399 => :cordwood
  "Red oak", :fair, 160, 400 => :sawlogs
}

test "a stem is counted in half logs, up to four logs" {
  expect [47, 48, 127, 128, 350].map(feet => logs(tree_at(0, 0, :good, height: feet)))
    == [1.0, 1.5, 3.5, 4.0, 4.0]
}

test "no tree has a negative volume, or an impossible estimate" (tree: Tree) {
  expect volume_of(tree).board_feet >= 0 and volume_of(tree).cords >= 0
  expect usual_height(tree.diameter) <= 95 * foot
  expect usual_crown_radius(tree.species, tree.diameter) > 3 * foot
}
