// How much each tree crowds another, and the light that's left to it.
import ./geometry { foot }
import ./plot { Tree }
import ./stand { Stand }

// A tree's growing space is its crown and this much more all round.
pub const elbow_room = 5 * foot

// A rival of the same height that reaches right across a tree's growing space crowds it this much.
const full_crowding = 1000

pub type Crowding = Int where 0 <= it <= full_crowding * 3 / 2

// How far the rival's crown reaches across the tree's growing space, weighed by its height. One
// that's half as tall counts for nothing, and one that's a quarter taller for half as much again.
pub fn crowding(rival: Tree, tree: Tree) -> Crowding {
  space = tree.crown_radius + elbow_room
  if not rival.crown_with(space).has(tree.position) { return 0 }

  overlap = space + rival.crown_radius - tree.position.distance(rival.position)
  reach = overlap.clamp(0, 2 * min(space, rival.crown_radius)) * full_crowding / (2 * space)
  weight_percent = (200 * rival.height / tree.height - 100).clamp(0, 150)
  reach * weight_percent / 100
}

// The light and the queue both count competitors by this alone.
pub fn competition(stand: Stand, rival: Int, index: Int) -> Crowding {
  require 0 <= rival < stand.plot.trees.size and 0 <= index < stand.plot.trees.size
  claim if stand.is_cut(rival) { result == 0 }

  // Most pairs are far apart, and that's quicker to find than a mark.
  amount = crowding(stand.plot.trees[rival], stand.plot.trees[index])
  if amount == 0 or rival == index or stand.is_cut(rival) { 0 } else { amount }
}

// A tree's light is 100 with no competitor, 50 with one that crowds it fully, and 33 with two.
// `without` names a tree to leave out, as if it were cut.
pub fn light_percent(stand: Stand, index: Int, without: Int? = none) -> Int {
  require 0 <= index < stand.plot.trees.size
  spec standing = crowding_by_standing(stand, index, without, stand.plot.trees.size)
  claim result == 100 * full_crowding / (full_crowding + standing)

  var total = 0
  for rival in 0..stand.plot.trees.size {
    if without != rival { total += competition(stand, rival, index) }
  }

  100 * full_crowding / (full_crowding + total)
}

// How much a tree is crowded by those of the plot's first `count` trees that aren't cut.
spec fn crowding_by_standing(stand: Stand, index: Int, without: Int?, count: Int) -> Int {
  require 0 <= index < stand.plot.trees.size and count <= stand.plot.trees.size
  claim result >= 0

  if count <= 0 { return 0 }
  rival = count - 1
  rest = crowding_by_standing(stand, index, without, rival)
  if stand.is_cut(rival) or rival == index or without == rival { return rest }
  rest + crowding(stand.plot.trees[rival], stand.plot.trees[index])
}
