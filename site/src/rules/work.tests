import ./fixtures { Grove, grown_plot, loose }
import ./plot { Tree }

type Preset = Int where 0 <= it < 3
type Step = cut(tree: u8) | give(tree: u8, mark: Mark?) | choose(Preset) | reload
type Steps = List<Step> where it.size <= 25

const presets = [
  loose,
  Limits { min_density: 40, max_gap_feet: 60, buffer_feet: 5 },
  Limits { min_density: 10, max_gap_feet: 30, buffer_feet: 20, min_canopy_inches: 10 },
]

test "the marks that are shown agree with a plain list, oldest first" (grove: Grove, steps: Steps) {
  if grove.is_empty() { return }
  var work = Work { plot: Frozen.of(grown_plot(grove)), limits: loose }
  var model = List<(Int, Mark)>()
  for step in steps {
    match step {
      :cut(tree) => give(edit work, edit model, Int(tree) % grove.size, :cut)
      :give(tree, mark) => give(edit work, edit model, Int(tree) % grove.size, mark)
      :choose(preset) => {
        work = Work.within(presets[preset], work.plot, work.stand().marks)
        stand = work.stand()
        model.retain(((index, mark)) => mark != :cut or stand.obstacle(index) is none)
      }
      :reload => work = json.decode<Work>(json.encode(work))
    }

    expect work.stand().marks.map((index, mark) => (index, mark)) == model
  }
}

fn give(edit work: Work, edit model: List<(Int, Mark)>, index: Int, mark: Mark?) {
  work = work.with_verdict(work.stand(), index, mark) catch _ { return }
  if model.any(it => it.0 == index and mark == it.1) { return }
  model.retain(it => it.0 != index)
  if mark is some(given) { model.push((index, given)) }
}
