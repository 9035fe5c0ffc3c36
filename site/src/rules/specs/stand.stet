// The limits as the stand's claims state them. None of this runs, and it's kept apart from the code
// that it checks, so that one slip can't change both.
part of stand

pub spec fn Stand.is_canopy(self, index: Int) -> Bool {
  require 0 <= index < @plot.trees.size

  @plot.trees[index].diameter >= @limits.min_canopy_inches * 10  // In tenths of an inch
}

pub spec fn Stand.is_protected(self, index: Int) -> Bool {
  require 0 <= index < @plot.trees.size

  @plot.trees[index].is_habitat or @plot.is_in_buffer(@plot.trees[index], @limits.buffer_feet)
}

pub spec fn Stand.stems_left(self, zone: Zone) -> Int {
  uncut_stems(@plot, @limits.buffer_feet, zone, @marks, @plot.trees.size)
}

// The sizes of the zone's stems that aren't cut, among the first `count` trees. A tree over the
// line is in neither zone.
spec fn uncut_stems(
  plot: Plot,
  buffer: BufferFeet,
  zone: Zone,
  marks: Map<Int, Mark>,
  count: Int,
) -> Int {
  if not (0 < count <= plot.trees.size) { return 0 }
  uncut_stems(plot, buffer, zone, marks, count - 1)
    + uncut_stem(plot, buffer, zone, marks, count - 1)
}

spec fn uncut_stem(
  plot: Plot,
  buffer: BufferFeet,
  zone: Zone,
  marks: Map<Int, Mark>,
  index: Int,
) -> Int {
  require 0 <= index < plot.trees.size

  tree = plot.trees[index]
  is_in_zone =
    not plot.is_over_line(tree) and (zone == :whole_plot or not plot.is_in_buffer(tree, buffer))
  if is_in_zone and marks.get(index) != Mark.cut { tree.diameter * tree.diameter } else { 0 }
}

pub spec fn Stand.is_dense_with(self, zone: Zone, stems: Int) -> Bool {
  share = if zone == :whole_plot { whole_share } else { @ground.outside_share }
  2 * stems * basal_area_factor * whole_share
    >= @limits.min_density * 1000 * (@plot.twice_area() * share)
}

pub spec fn Stand.is_dense_without(self, zone: Zone, index: Int) -> Bool {
  require 0 <= index < @plot.trees.size

  @is_dense_with(
    zone,
    @stems_left(zone) - uncut_stem(@plot, @limits.buffer_feet, zone, @marks, index),
  )
}

// Whether the circle is centered on the plot, and is at least as wide as the gap limit.
pub spec fn Stand.must_be_closed(self, circle: Circle) -> Bool {
  @plot.has(circle.center) and circle.radius >= @limits.gap_radius()
}

pub spec fn Stand.closes_gap(self, index: Int, circle: Circle) -> Bool {
  require 0 <= index < @plot.trees.size

  touches(@plot.trees[index], circle)
}

// Whether the tree at `other` can close a gap that this one leaves. Only a canopy tree does that
// for a canopy tree.
pub spec fn Stand.stands_in_for(self, other: Int, index: Int) -> Bool {
  require 0 <= other < @plot.trees.size and 0 <= index < @plot.trees.size

  other != index and not @is_cut(other) and (@is_canopy(other) or not @is_canopy(index))
}

// Whether each such circle that this tree touches is touched by one that stands in for it too.
pub spec fn Stand.leaves_no_gap(self, index: Int) -> Bool {
  require 0 <= index < @plot.trees.size

  every circle: Circle {
    if @must_be_closed(circle) and @closes_gap(index, circle) {
      any other in 0..@plot.trees.size {
        @stands_in_for(other, index) and @closes_gap(other, circle)
      }
    }
  }
}

// All that the limits ask of a cut.
pub spec fn Stand.may_cut(self, index: Int) -> Bool {
  require 0 <= index < @plot.trees.size

  @plot.footing_of(@plot.trees[index]) == :inside
    and not @is_protected(index)
    and @is_dense_without(:whole_plot, index)
    and @is_dense_without(:outside_buffers, index)
    and @leaves_no_gap(index)
}

pub spec fn Stand.refuses(self, index: Int, mark: Mark?) -> Bool {
  require 0 <= index < @plot.trees.size

  (mark == Mark.cut and not @may_cut(index))
    or (mark is not none and @plot.is_over_line(@plot.trees[index]))
}

// Whether each tree has just the mark that it has in `marks`, but for those that are refused.
pub spec fn Stand.keeps_what_it_can_of(self, marks: Map<Int, Mark>) -> Bool {
  every index in 0..@plot.trees.size { @keeps_if_it_can(index, marks.get(index)) }
}

pub spec fn Stand.keeps_if_it_can(self, index: Int, mark: Mark?) -> Bool {
  require 0 <= index < @plot.trees.size

  @marks.get(index) == mark or (not @marks.has(index) and @refuses(index, mark))
}
