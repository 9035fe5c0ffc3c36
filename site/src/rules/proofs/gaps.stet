// Why the search for a gap may skip the circles that it does.
part of gaps

// It takes at least as wide a circle to reach the tree from farther away.
proof fn farther_needs_wider(tree: Tree, close: Point, distant: Point, least: Size) {
  require close.distance_squared(tree.position) <= distant.distance_squared(tree.position)
  claim radius_to_reach(tree, close, least) <= radius_to_reach(tree, distant, least)
}

// Two steps, each east and north, go no farther than the sum of their lengths.
proof fn two_steps(east: Int, north: Int, length: Int, next_east: Int, next_north: Int, next: Int) {
  require length >= 0 and east * east + north * north <= length * length
  require next >= 0 and next_east * next_east + next_north * next_north <= next * next
  claim (east + next_east) * (east + next_east) + (north + next_north) * (north + next_north)
    <= (length + next) * (length + next)

  spec first = east * east + north * north
  spec second = next_east * next_east + next_north * next_north
  spec along = east * next_east + north * next_north
  spec aside = east * next_north - north * next_east

  // So `along` is no more than the product of the two lengths.
  prove along * along + aside * aside == first * second
  mul_monotonic(first, length * length, second)
  mul_monotonic(second, next * next, length * length)
  roots_keep_order(along, length * next)
}

proof fn roots_keep_order(small: Int, large: Int) {
  require large >= 0 and small * small <= large * large
  claim small <= large
}
