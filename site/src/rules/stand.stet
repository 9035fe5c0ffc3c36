// A plot with the forester's verdicts. No Stand can hold a cut that breaks its limits.
//
// The terms that its claims use are defined in specs/stand, and their lemmas are in proofs/stand.
import json { Json }
import ./density { basal_area_factor, density_of, stem_size }
import ./gaps { find_gap, touches }
import ./geometry { Circle, foot }
import ./ground { Ground, Share, measure_ground, whole_share }
import ./plot { BufferFeet, Correction, Footing, Limits, Plot, Tree }

part specs/stand, proofs/stand

pub table Mark | label: Str {
  cut          | "Cut"
  leave        | "Leave"
  favored      | "Favored"
}

pub Mark is Json

// The ground that a density is taken over.
pub type Zone = whole_plot | outside_buffers

// How much of the plot the buffers cover.
pub type Cover = nothing | some_of_it | all_of_it

// Why a tree can't be cut.
pub type Obstacle = over_line | on_line | habitat | buffer | density | density_outside | gap

// `marks` is keyed by each tree's index, and has the verdicts in the order they were given.
pub type Stand {
  pub readonly plot: Plot,
  pub readonly limits: Limits,
  pub readonly marks: Map<Int, Mark>,
  pub readonly footings: List<Footing>,
  ground: Ground,
  buffered: List<Bool>,
}
  // These take a pass over the boundary or the streams, so they're worked out once.
  claim @footings.size == @plot.trees.size
    and every index, tree in @plot.trees { @footings[index] == @plot.footing_of(tree) }
  claim @ground == measure_ground(@plot.boundary(), @plot.streams, @limits.buffer_feet * foot)
  claim @buffered.size == @plot.trees.size and every index, tree in @plot.trees {
    @buffered[index] == @plot.is_in_buffer(tree, @limits.buffer_feet)
  }
  claim every index, _ in @marks { 0 <= index < @plot.trees.size }
  // No habitat tree is cut, and nor is any tree in a stream's buffer.
  claim every index in 0..@plot.trees.size { not (@is_cut(index) and @is_protected(index)) }
  // No tree is cut that stands over the boundary, or that the boundary touches.
  claim every index, tree in @plot.trees {
    if @is_cut(index) {
      not @plot.is_over_line(tree) and not @plot.line_touches(tree)
    }
  }
  // The adjoining owner's trees take no mark.
  claim every index, tree in @plot.trees { not (@plot.is_over_line(tree) and @marks.has(index)) }
  // If anything is cut, what's left is as dense as the forester asked, in both zones.
  claim if any index in 0..@plot.trees.size { @is_cut(index) } {
    every zone: Zone { @is_dense_with(zone, @stems_left(zone)) }
  }
  // A circle at least as wide as the gap limit that touched a crown before the thinning still
  // touches one.
  claim every circle: Circle {
    every index in 0..@plot.trees.size {
      if @must_be_closed(circle) and @closes_gap(index, circle) {
        any other in 0..@plot.trees.size { not @is_cut(other) and @closes_gap(other, circle) }
      }
    }
  }
  // If it touched a canopy tree's crown, it still touches one, whatever grows beneath.
  claim every circle: Circle {
    every index in 0..@plot.trees.size {
      if @must_be_closed(circle) and @is_canopy(index) and @closes_gap(index, circle) {
        any other in 0..@plot.trees.size {
          not @is_cut(other) and @is_canopy(other) and @closes_gap(other, circle)
        }
      }
    }
  }

pub fn Stand.new(take plot: Plot, limits: Limits) -> Stand {
  ground = measure_ground(plot.boundary(), plot.streams, limits.buffer_feet * foot)
  unmarked_on(ground, plot, limits)
}

// The same ground with these trees on it, and no marks. The ground isn't measured again.
pub fn Stand.with_trees(self, take trees: List<Tree>) -> Stand {
  claim result.plot == Plot { ..@plot, trees } and result.limits == @limits
  claim result.marks.is_empty()

  unmarked_on(@ground, Plot { ..@plot, trees }, @limits)
}

fn unmarked_on(ground: Ground, take plot: Plot, limits: Limits) -> Stand {
  proved require ground == measure_ground(plot.boundary(), plot.streams, limits.buffer_feet * foot)

  buffered = plot.trees.map(tree => plot.is_in_buffer(tree, limits.buffer_feet))
  footings = plot.trees.map(tree => plot.footing_of(tree))
  Stand { plot, limits, marks: Map(), footings, ground, buffered }
}

pub fn Stand.is_cut(self, index: Int) -> Bool { @marks.get(index) == Mark.cut }

pub fn Stand.is_over_line(self, index: Int) -> Bool {
  require 0 <= index < @plot.trees.size
  claim result == @plot.is_over_line(@plot.trees[index])

  @footings[index] == :over_line
}

// A stem can stand on the very edge of a buffer, or of the ground outside, so the trees count too.
pub fn Stand.buffer_cover(self) -> Cover {
  claim every tree in @plot.trees {
    @plot.is_over_line(tree)
      or if @plot.is_in_buffer(tree, @limits.buffer_feet) {
        result != :nothing
      } else {
        result != :all_of_it
      }
  }

  var has_buffer = @ground.has_buffer, has_outside = @ground.has_outside
  for index, is_buffered in @buffered {
    invariant every done in 0..index {
      @is_over_line(done) or if @buffered[done] { has_buffer } else { has_outside }
    }

    if @is_over_line(index) { continue }
    if is_buffered { has_buffer = true } else { has_outside = true }
  }

  if not has_buffer { return :nothing }
  if has_outside { :some_of_it } else { :all_of_it }
}

fn Stand.share_of(self, zone: Zone) -> Share {
  match zone {
    :whole_plot => whole_share
    :outside_buffers => @ground.outside_share
  }
}

fn Stand.standing_stem(self, zone: Zone, index: Int) -> Int {
  if @is_cut(index) or @is_over_line(index) { return 0 }
  if zone == :outside_buffers and @buffered[index] { return 0 }
  stem_size(@plot.trees[index])
}

fn Stand.standing_stems(self, zone: Zone) -> Int {
  claim result == @stems_left(zone)
  claim every index in 0..@plot.trees.size {
    0 <= uncut_stem(@plot, @limits.buffer_feet, zone, @marks, index) <= result
  }

  var stems = 0
  for index in 0..@plot.trees.size { stems += @standing_stem(zone, index) }

  stems
}

pub fn Stand.density(self, zone: Zone) -> Int {
  // Once anything is cut, the figure on the page is never under the limit beside it.
  claim if any index in 0..@plot.trees.size { @is_cut(index) } {
    result >= @limits.min_density * 1000
  }

  density_of(@standing_stems(zone), @plot, share: @share_of(zone))
}

pub fn Stand.density_without(self, zone: Zone, index: Int) -> Int {
  require 0 <= index < @plot.trees.size

  // The forecast's figure is under the limit just when the cut would be.
  claim (result >= @limits.min_density * 1000) == @is_dense_without(zone, index)

  stems = @standing_stems(zone) - @standing_stem(zone, index)
  density_of(stems, @plot, share: @share_of(zone))
}

// The trees whose crowns count against the gap that cutting this one would open.
pub fn Stand.stand_ins(self, index: Int) -> List<Tree> {
  require 0 <= index < @plot.trees.size
  claim every other, tree in @plot.trees { result.has(tree) or not @stands_in_for(other, index) }
  claim every tree in result {
    any other in 0..@plot.trees.size { @stands_in_for(other, index) and @plot.trees[other] == tree }
  }

  needs_canopy = @limits.is_canopy(@plot.trees[index])
  var found = List<Tree>()
  for other, tree in @plot.trees {
    if needs_canopy and not @limits.is_canopy(tree) { continue }
    if other != index and not @is_cut(other) { found.push(tree) }
  }

  found
}

pub fn Stand.obstacle(self, index: Int) -> Obstacle? {
  require 0 <= index < @plot.trees.size
  claim (result is none) == @may_cut(index)

  // The reason that she's given is a true one, and is the whole plot if both zones would fall
  // short.
  claim if result is some(reason) {
    match reason {
      :over_line => @plot.is_over_line(@plot.trees[index])
      :on_line => @plot.line_touches(@plot.trees[index])
      :habitat => @plot.trees[index].is_habitat
      :buffer => @plot.is_in_buffer(@plot.trees[index], @limits.buffer_feet)
      :density => not @is_dense_without(:whole_plot, index)
      :density_outside =>
        @is_dense_without(:whole_plot, index) and not @is_dense_without(:outside_buffers, index)
      :gap => not @leaves_no_gap(index)
    }
  }

  // The boundary comes before any other reason.
  claim if @plot.is_over_line(@plot.trees[index]) {
    result == Obstacle.over_line
  } else if @plot.line_touches(@plot.trees[index]) {
    result == Obstacle.on_line
  }

  if @footings[index] == :over_line { return :over_line }
  if @footings[index] == :on_line { return :on_line }
  if @plot.trees[index].is_habitat { return :habitat }
  if @buffered[index] { return :buffer }
  least = @limits.min_density * 1000
  if @density_without(:whole_plot, index) < least { return :density }
  if @density_without(:outside_buffers, index) < least { return :density_outside }
  if @opens_gap(index) { return :gap }
  none
}

fn Stand.opens_gap(self, index: Int) -> Bool {
  require 0 <= index < @plot.trees.size
  claim result == not @leaves_no_gap(index)

  find_gap(@plot, @limits.gap_radius(), @plot.trees[index], @stand_ins(index)) is not none
}

// Gives a tree its verdict, or with none takes that away. Only a cut is ever refused, or any mark
// on a tree over the line.
pub fn Stand.set_mark(edit self, index: Int, mark: Mark?) {
  require 0 <= index < @plot.trees.size
  claim fails == (old self).refuses(index, mark)
  claim if fails { identical(self, old self) } else { @marks.get(index) == mark }
  claim every other: Int {
    other == index or @marks.get(other) == (old @marks).get(other)
  }

  claim @plot == old @plot and @limits == old @limits

  // A verdict that the tree already has changes nothing, not even the order.
  claim if (old @marks).get(index) == mark { identical(self, old self) }

  if mark is not none and @is_over_line(index) { fail Obstacle.over_line }
  if mark == Mark.cut and @obstacle(index) is some(obstacle) { fail obstacle }
  if @marks.get(index) == mark { return }

  // A changed verdict moves to the end, since it's now the latest.
  @marks.retain((other, _) => other != index)
  if mark is some(given) { @marks[index] = given }
  proof one_mark_changes(@plot, @limits.buffer_feet, old @marks, @marks, index)
}

// A new stand with those of the verdicts that its limits allow.
pub fn Stand.from_allowed_marks(take plot: Plot, limits: Limits, marks: Map<Int, Mark>) -> Stand {
  claim result.plot == plot and result.limits == limits
  claim result.keeps_what_it_can_of(marks)

  Stand(plot, limits).with_allowed_marks(limits, marks)
}

// The same plot under these limits, with those of the verdicts that they allow in place of its own.
// It's only measured again if the buffer has changed.
//
// This gives the verdicts in order, and leaves out any that are refused or name no tree. So when
// the limits are tightened, the earliest cuts are the ones that stay.
pub fn Stand.with_allowed_marks(self, limits: Limits, marks: Map<Int, Mark>) -> Stand {
  claim result.plot == @plot and result.limits == limits
  claim result.keeps_what_it_can_of(marks)

  var stand = if limits.buffer_feet == @limits.buffer_feet {
    Stand { ..self, limits, marks: Map() }
  } else {
    Stand(@plot, limits)
  }

  for index, mark in marks {
    invariant every at in 0..stand.plot.trees.size {
      if _rest.has(at) { not stand.marks.has(at) } else { stand.keeps_if_it_can(at, marks.get(at)) }
    }

    if 0 <= index < stand.plot.trees.size {
      spec before = stand
      stand.set_mark(index, mark) catch _ { continue }

      // A cut that was refused earlier would still be refused.
      prove every at in 0..stand.plot.trees.size {
        if stand.may_cut(at) { before.may_cut(at) }
      } by {
        fewer_cuts_allow_more(before, stand, at)
      }
    }
  }

  stand
}

// The same stand with one tree corrected, and without the cuts that this forbids. No stem moves, so
// the buffers aren't measured again.
pub fn Stand.corrected(self, index: Int, correction: Correction) -> Stand {
  require 0 <= index < @plot.trees.size
  claim result.plot == Plot { ..@plot, trees: result.plot.trees } and result.limits == @limits
  claim result.plot.trees.size == @plot.trees.size and every at, tree in @plot.trees {
    result.plot.trees[at] == if at == index { tree.corrected(correction) } else { tree }
  }

  claim result.keeps_what_it_can_of(@marks)

  var plot = copy @plot, footings = copy @footings
  plot.trees[index] = plot.trees[index].corrected(correction)

  // A thicker stem may reach the boundary.
  footings[index] = plot.footing_of(plot.trees[index])
  Stand { ..self, plot, footings, marks: Map() }.with_allowed_marks(@limits, @marks)
}
