// The forester's work as it's saved, and each change that she can make to it. The page shows
// `Work.stand`, so the claims here compare what she sees before a change with what she sees after.
import json { Json }
import ./plot { Limits, Plot, Tree }
import ./stand { Mark, Stand, marks_are_restored }

pub data Work { plot: Frozen<Plot>, limits: Limits = Limits {}, marks: Map<Int, Mark> = Map() }
pub Work is Json

// The saved verdicts are given afresh, so even ones that were edited by hand keep to the limits.
pub fn Work.stand(self) -> Stand { Stand.marked(@plot.value, @limits, @marks) }

// `==` ignores the order of the marks, which decides the cuts that tighter limits take back.
pub fn Work.is_same_as(self, other: Work) -> Bool {
  self == other and @marks.keys() == other.marks.keys()
}

// Gives a tree its verdict, or with none takes that away. The page passes the stand that it has
// already worked out, since doing that again would slow each verdict.
pub fn Work.with_verdict(self, shown: Stand, index: Int, mark: Mark?) -> Work {
  require 0 <= index < shown.plot.trees.size
  require shown.plot == @plot.value and shown.limits == @limits
  claim fails == shown.refuses(index, mark)
  claim if succeeds and result.stand() returns next {
    next.plot == shown.plot
      and next.limits == shown.limits
      and next.marks.get(index) == mark
      and every other in 0..shown.plot.trees.size {
        other == index or next.marks.get(other) == shown.marks.get(other)
      }
  }

  var changed = copy shown
  changed.set_mark(index, mark)
  spec saved = changed
  work = Work { ..self, marks: changed.marks }
  proof if work.stand() returns next { marks_are_restored(saved, next) }
  work
}

// The work for a plot that's just been loaded, or given new limits. A cut that the limits forbid
// isn't saved, so it can't come back unasked.
pub fn Work.within(limits: Limits, take plot: Frozen<Plot>, marks: Map<Int, Mark>) -> Work {
  claim if result.stand() returns next {
    next.plot == plot.value and next.limits == limits and next.keeps_what_it_can_of(marks)
  }

  kept = Stand.marked(plot.value, limits, marks)
  spec saved = kept
  work = Work { plot, limits, marks: kept.marks }
  proof if work.stand() returns next { marks_are_restored(saved, next) }
  work
}

// The trees that are cut in `given` and not in `kept`, oldest cut first.
pub fn cuts_taken_back(trees: [Tree], given: Map<Int, Mark>, kept: Map<Int, Mark>) -> List<Tree> {
  claim every index, tree in trees {
    if given.get(index) == Mark.cut and kept.get(index) != Mark.cut { result.has(tree) }
  }

  claim every named in result {
    any index, tree in trees {
      named == tree and given.get(index) == Mark.cut and kept.get(index) != Mark.cut
    }
  }

  var found = List<Tree>()
  for index, mark in given {
    if mark == :cut and kept.get(index) != Mark.cut and 0 <= index < trees.size {
      found.push(trees[index])
    }
  }

  found
}
