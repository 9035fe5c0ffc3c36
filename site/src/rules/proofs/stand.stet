// How a stand's limits answer to a change of its marks. Most of this rests on one fact: a cut that
// they allow is still allowed when fewer other trees are cut, or the gap limit is looser.
part of stand

// When a stand's own marks are given afresh, in any order, not one is lost.
pub proof fn marks_are_restored(saved: Stand, restored: Stand) {
  require restored.plot == saved.plot and restored.limits == saved.limits
  require restored.keeps_what_it_can_of(saved.marks)
  claim every index in 0..saved.plot.trees.size {
    restored.marks.get(index) == saved.marks.get(index)
  } by {
    fewer_cuts_allow_more(restored, saved, index)
  }

  claim every index in 0..saved.plot.trees.size {
    restored.may_cut(index) == saved.may_cut(index)
  } by {
    fewer_cuts_allow_more(restored, saved, index)
    fewer_cuts_allow_more(saved, restored, index)
  }
}

// Loosening the gap limit takes back no cut that's been made, and forbids none that could be.
pub proof fn a_looser_gap_forbids_no_cut(tight: Stand, loose: Stand) {
  require loose.plot == tight.plot and loose.limits.max_gap_feet >= tight.limits.max_gap_feet
  require loose.limits == Limits { ..tight.limits, max_gap_feet: loose.limits.max_gap_feet }
  require loose.keeps_what_it_can_of(tight.marks)
  claim every index in 0..tight.plot.trees.size {
    loose.marks.get(index) == tight.marks.get(index)
      and (loose.may_cut(index) or not tight.may_cut(index))
  } by {
    fewer_cuts_allow_more(loose, tight, index)
  }
}

// Whether `lighter` is the same plot under the same limits, or a looser one for gaps, and cuts no
// tree that `heavier` doesn't.
spec fn is_lighter(lighter: Stand, heavier: Stand) -> Bool {
  lighter.plot == heavier.plot
    and lighter.limits == Limits { ..heavier.limits, max_gap_feet: lighter.limits.max_gap_feet }
    and lighter.limits.max_gap_feet >= heavier.limits.max_gap_feet
    and every index in 0..lighter.plot.trees.size {
      if lighter.is_cut(index) { heavier.is_cut(index) }
    }
}

proof fn fewer_cuts_leave_more(
  plot: Plot,
  buffer: BufferFeet,
  zone: Zone,
  few: Map<Int, Mark>,
  many: Map<Int, Mark>,
  index: Int,
  count: Int,
) {
  require 0 <= index < plot.trees.size and 0 <= count <= plot.trees.size
  require every at in 0..plot.trees.size {
    if few.get(at) == Mark.cut { many.get(at) == Mark.cut }
  }

  spec extra =
    uncut_stem(plot, buffer, zone, few, index) - uncut_stem(plot, buffer, zone, many, index)
  claim uncut_stems(plot, buffer, zone, few, count)
    >= uncut_stems(plot, buffer, zone, many, count) + (if index < count { extra } else { 0 })

  if count > 0 {
    fewer_cuts_leave_more(plot, buffer, zone, few, many, index, count - 1)
  }
}

proof fn fewer_cuts_allow_more(lighter: Stand, heavier: Stand, index: Int) {
  require is_lighter(lighter, heavier) and 0 <= index < lighter.plot.trees.size
  claim if heavier.is_cut(index) or heavier.may_cut(index) { lighter.may_cut(index) }

  spec plot = lighter.plot
  spec buffer = lighter.limits.buffer_feet
  spec count = plot.trees.size
  fewer_cuts_leave_more(plot, buffer, :whole_plot, lighter.marks, heavier.marks, index, count)
  fewer_cuts_leave_more(plot, buffer, :outside_buffers, lighter.marks, heavier.marks, index, count)
}

// Changing one tree's mark changes each zone's sum by that tree's stem alone.
proof fn one_mark_changes(
  plot: Plot,
  buffer: BufferFeet,
  before: Map<Int, Mark>,
  after: Map<Int, Mark>,
  index: Int,
) {
  require 0 <= index < plot.trees.size
  require every other: Int { other == index or after.get(other) == before.get(other) }
  claim every zone: Zone {
    uncut_stems(plot, buffer, zone, after, plot.trees.size)
        - uncut_stems(plot, buffer, zone, before, plot.trees.size)
      == uncut_stem(plot, buffer, zone, after, index)
        - uncut_stem(plot, buffer, zone, before, index)
  } by {
    one_stem_changes(plot, buffer, zone, before, after, index, plot.trees.size)
  }
}

// This is the same for one zone, among the first `count` trees.
proof fn one_stem_changes(
  plot: Plot,
  buffer: BufferFeet,
  zone: Zone,
  before: Map<Int, Mark>,
  after: Map<Int, Mark>,
  index: Int,
  count: Int,
) {
  require 0 <= index < plot.trees.size and 0 <= count <= plot.trees.size
  require every other: Int { other == index or after.get(other) == before.get(other) }

  spec change =
    uncut_stem(plot, buffer, zone, after, index) - uncut_stem(plot, buffer, zone, before, index)
  claim uncut_stems(plot, buffer, zone, after, count)
    == uncut_stems(plot, buffer, zone, before, count) + (if index < count { change } else { 0 })

  if count > 0 {
    one_stem_changes(plot, buffer, zone, before, after, index, count - 1)
  }
}
