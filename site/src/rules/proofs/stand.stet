// Why a cut that the limits allow is still allowed when fewer other trees are cut, or the gap
// limit is looser.
part of stand

// Whether `lighter` is the same plot under the same limits, or a looser one for gaps, and cuts no
// tree that `heavier` doesn't.
spec fn is_lighter(lighter: Stand, heavier: Stand) -> Bool {
  lighter.plot == heavier.plot
    and lighter.limits == Limits { ..heavier.limits, max_gap_feet: lighter.limits.max_gap_feet }
    and lighter.limits.max_gap_feet >= heavier.limits.max_gap_feet
    and every index in 0..lighter.plot.trees.size {
      if lighter.is_cut(index) { heavier.is_cut(index) }
    }
}

proof fn fewer_cuts_leave_more(
  plot: Plot,
  buffer: BufferFeet,
  zone: Zone,
  few: Map<Int, Mark>,
  many: Map<Int, Mark>,
  index: Int,
  count: Int,
) {
  require 0 <= index < plot.trees.size and 0 <= count <= plot.trees.size
  require every at in 0..plot.trees.size {
    if few.get(at) == Mark.cut { many.get(at) == Mark.cut }
  }

  spec extra =
    uncut_stem(plot, buffer, zone, few, index) - uncut_stem(plot, buffer, zone, many, index)
  claim uncut_stems(plot, buffer, zone, few, count)
    >= uncut_stems(plot, buffer, zone, many, count) + (if index < count { extra } else { 0 })

  if count > 0 {
    fewer_cuts_leave_more(plot, buffer, zone, few, many, index, count - 1)
  }
}

proof fn fewer_cuts_allow_more(lighter: Stand, heavier: Stand, index: Int) {
  require is_lighter(lighter, heavier) and 0 <= index < lighter.plot.trees.size
  claim if heavier.is_cut(index) or heavier.may_cut(index) { lighter.may_cut(index) }

  spec plot = lighter.plot
  spec buffer = lighter.limits.buffer_feet
  spec count = plot.trees.size
  fewer_cuts_leave_more(plot, buffer, :whole_plot, lighter.marks, heavier.marks, index, count)
  fewer_cuts_leave_more(plot, buffer, :outside_buffers, lighter.marks, heavier.marks, index, count)
}
