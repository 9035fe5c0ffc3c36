// The forester's work as it's saved, and each change that she can make to it. The page shows
// `Work.stand`, so the claims here compare what she sees before a change with what she sees after.
import json { Json }
import ./plot { Correction, Limits, Plot, Tree }
import ./stand { Mark, Stand, marks_are_restored }

pub data Work { plot: Frozen<Plot>, limits: Limits = Limits {}, marks: Map<Int, Mark> = Map() }
pub Work is Json

// The saved verdicts are given afresh, so even ones that were edited by hand keep to the limits.
pub fn Work.stand(self) -> Stand { Stand.from_allowed_marks(@plot.value, @limits, @marks) }

// `==` ignores the order of the marks, which decides the cuts that tighter limits take back.
pub fn Work.is_same_as(self, other: Work) -> Bool {
  self == other and @marks.keys() == other.marks.keys()
}

// Gives a tree its verdict, or with none takes that away. The page passes the stand that it has
// already worked out, since doing that again would slow each verdict.
pub fn Work.with_verdict(self, shown: Stand, index: Int, mark: Mark?) -> Work {
  require 0 <= index < shown.plot.trees.size
  require shown.plot == @plot.value and shown.limits == @limits
  claim fails == shown.refuses(index, mark)
  claim if succeeds and result.stand() returns next {
    next.plot == shown.plot
      and next.limits == shown.limits
      and next.marks.get(index) == mark
      and every other in 0..shown.plot.trees.size {
        other == index or next.marks.get(other) == shown.marks.get(other)
      }
  }

  var changed = copy shown
  changed.set_mark(index, mark)
  spec saved = changed
  work = Work { ..self, marks: changed.marks }
  proof if work.stand() returns next { marks_are_restored(saved, next) }
  work
}

// The work for a plot that's just been loaded, or given new limits. A cut that the limits forbid
// isn't saved, so it can't come back unasked.
pub fn Work.within(limits: Limits, take plot: Frozen<Plot>, marks: Map<Int, Mark>) -> Work {
  claim if result.stand() returns next {
    next.plot == plot.value and next.limits == limits and next.keeps_what_it_can_of(marks)
  }

  kept = Stand.from_allowed_marks(plot.value, limits, marks)
  spec saved = kept
  work = Work { plot, limits, marks: kept.marks }
  proof if work.stand() returns next { marks_are_restored(saved, next) }
  work
}

// The work once a tree of the stand that's shown has been corrected. As with new limits, a cut that
// this forbids isn't saved.
pub fn Work.corrected(shown: Stand, index: Int, correction: Correction) -> Work {
  require 0 <= index < shown.plot.trees.size

  // The tree has the new measurements, and is still the same tree in the same place.
  spec was = shown.plot.trees[index]
  claim result.plot.trees.get(index) == Tree {
    tag: was.tag,
    species: was.species,
    position: was.position,
    diameter: correction.diameter,
    height: correction.height,
    crown_radius: correction.crown_radius,
    quality: correction.quality,
    is_habitat: correction.is_habitat,
  }

  // No other tree changes, and nor do the boundary, the streams or the limits.
  claim result.plot.trees.size == shown.plot.trees.size
    and every other, tree in shown.plot.trees { other == index or result.plot.trees[other] == tree }

  claim result.plot.value == Plot { ..shown.plot, trees: result.plot.trees }
  claim result.limits == shown.limits
  claim if result.stand() returns next { next.keeps_what_it_can_of(shown.marks) }

  // No tree gains a mark, and the only verdict that she can lose is a cut.
  claim if result.stand() returns next {
    every at in 0..shown.plot.trees.size {
      next.marks.get(at) == shown.marks.get(at) or (shown.is_cut(at) and not next.marks.has(at))
    }
  }

  kept = shown.corrected(index, correction)
  spec saved = kept
  work = Work { plot: Frozen.of(kept.plot), limits: kept.limits, marks: kept.marks }
  proof if work.stand() returns next { marks_are_restored(saved, next) }
  work
}

// The trees that are cut in `given` and not in `kept`, oldest cut first.
pub fn cuts_taken_back(trees: [Tree], given: Map<Int, Mark>, kept: Map<Int, Mark>) -> List<Tree> {
  claim every index, tree in trees {
    if given.get(index) == Mark.cut and kept.get(index) != Mark.cut { result.has(tree) }
  }

  claim every named in result {
    any index, tree in trees {
      named == tree and given.get(index) == Mark.cut and kept.get(index) != Mark.cut
    }
  }

  var found = List<Tree>()
  for index, mark in given {
    if mark == :cut and kept.get(index) != Mark.cut and 0 <= index < trees.size {
      found.push(trees[index])
    }
  }

  found
}
