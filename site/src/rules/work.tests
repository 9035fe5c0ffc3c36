import ./fixtures { Grove, Seedling, grown_plot, loose, square_plot, tree_at }
import ./plot { Tree }

type Preset = Int where 0 <= it < 3

type Step =
  | cut(tree: u8)
  | give(tree: u8, mark: Mark?)
  | choose(Preset)
  | correct(tree: u8, like: Seedling)
  | reload

type Steps = List<Step> where it.size <= 25

const presets = [
  loose,
  Limits { min_density: 40, max_gap_feet: 60, buffer_feet: 5 },
  Limits { min_density: 10, max_gap_feet: 30, buffer_feet: 20, min_canopy_inches: 10 },
]

test "the marks that are shown agree with a plain list, oldest first" (grove: Grove, steps: Steps) {
  if grove.is_empty() { return }
  var work = Work { plot: Frozen.of(grown_plot(grove)), limits: loose }
  var model = List<(Int, Mark)>()
  for step in steps {
    match step {
      :cut(tree) => give(edit work, edit model, Int(tree) % grove.size, :cut)
      :give(tree, mark) => give(edit work, edit model, Int(tree) % grove.size, mark)
      :choose(preset) => {
        work = Work.within(presets[preset], work.plot, work.stand().marks)
        stand = work.stand()
        model.retain(((index, mark)) => mark != :cut or stand.obstacle(index) is none)
      }
      :correct(tree, like) => {
        at = Int(tree) % grove.size
        measured = grown_plot([like]).trees[0]
        var plot = copy work.plot.value
        was = copy plot.trees[at]
        plot.trees[at] = Tree { ..measured, tag: was.tag, position: was.position }
        work = Work.corrected(work.stand(), at, correction_to(measured))
        expect work.plot.value == plot

        // Each cut stays if she could make it again on the corrected plot, in the same order.
        var afresh = Stand(plot, work.limits)
        for (index, mark) in model {
          afresh.set_mark(index, mark) catch _ { continue }
        }

        model.retain(((index, mark)) => mark != :cut or afresh.is_cut(index))
      }
      :reload => work = json.decode<Work>(json.encode(work))
    }

    expect work.stand().marks.map((index, mark) => (index, mark)) == model
  }
}

fn give(edit work: Work, edit model: List<(Int, Mark)>, index: Int, mark: Mark?) {
  work = work.with_verdict(work.stand(), index, mark) catch _ { return }
  if model.any(it => it.0 == index and mark == it.1) { return }
  model.retain(it => it.0 != index)
  if mark is some(given) { model.push((index, given)) }
}

fn correction_to(tree: Tree) -> Correction {
  Tree { diameter, height, crown_radius, quality, is_habitat, .. } = tree
  Correction { diameter, height, crown_radius, quality, is_habitat }
}

test "a correction takes back the latest cuts that it forbids, and correcting it back makes none" {
  // Each 12-inch stem adds 3.42 to the density. The first is 7.2 inches from the boundary.
  var trees = [5, 45, 55, 65].map(x => tree_at(x, 50)).list()
  trees[0].position.x = 6
  marks = Map.of([(2, Mark.cut), (3, Mark.favored), (0, Mark.cut)], it => it)
  shown = Stand.from_allowed_marks(square_plot(trees), Limits { ..loose, min_density: 6 }, marks)
  (index, mended, kept): (Int, Tree, List<Int>) = each(
    (2, tree_at(0, 0, is_habitat: true), [3, 0]),
    (3, tree_at(0, 0, is_habitat: true), [2, 3, 0]),
    (0, tree_at(0, 0, inches: 14), [2, 3, 0]),
    (0, tree_at(0, 0, inches: 15), [2, 3]),
    (1, tree_at(0, 0, inches: 11), [2, 3, 0]),
    (1, tree_at(0, 0, inches: 10), [2, 3]),
  )
  work = Work.corrected(shown, index, correction_to(mended))
  expect work.marks.keys() == kept
  expect Work.corrected(work.stand(), index, correction_to(trees[index])).marks.keys() == kept
}
