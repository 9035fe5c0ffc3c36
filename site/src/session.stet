// The forester's work, which is saved in the browser, and the tree that she's looking at.
import storage
import extra/undo { History }
import ./rules/forecast { Effect, conditions_in, effects_of_cutting, gap_from_cutting }
import ./rules/geometry { Circle }
import ./rules/plot { Correction, Limits, Plot, Tree }
import ./rules/plot_file { Survey }
import ./rules/queue { case_against, queue_for }
import ./rules/stand { Mark, Stand }
import ./rules/tally { species_of, tally_all }
import ./rules/work { Work, cuts_taken_back }
import ./sample { sample_plot }

// Earlier versions of the page saved here. It's only read, and stands in until the next change.
live saved_earlier = storage.slot("thinning", Work { plot: Frozen.of(sample_plot()) })

// In any other area, a browser that's killed can lose a minute of verdicts.
live saved = storage.slot(
  "thinning",
  @saved_earlier.value,
  area: :unsent,
  shows_notice: false,
  on.outside_change: forget_history(),
)

// Each step has the tree that was picked, so that undoing a verdict shows that tree again.
var history = History<(Work, Int?)>.new()
pub live can_undo = @history.can_undo()
pub live can_redo = @history.can_redo()

pub live is_unreadable =
  @saved.is_unreadable or (@saved.found is none and @saved_earlier.is_unreadable)

pub live is_unsaved = @saved.has_failed

// A tree that she chose herself, in place of the queue's.
pub var picked: Int? = none

live plot = @saved.value.plot
live limits = @saved.value.limits

// These build up to `@saved.value.stand()` in stages, so that a change redoes only what it has to.
// The ground is slow to measure, and neither a correction nor a verdict measures it again.
live land = Plot { ..@plot.value, trees: [] }
live bare_ground = Stand(@land, @limits)
pub live unthinned = @bare_ground.with_trees(@plot.trees)
pub live stand = @unthinned.with_allowed_marks(@limits, @saved.value.marks)

// Stored cuts that the limits forbid. They stay stored until her next change, and are named till
// then.
pub live taken_back = cuts_taken_back(@stand.plot.trees, @saved.value.marks, @stand.marks)

pub live species = species_of(@unthinned)
pub live conditions_before = conditions_in(@unthinned)
pub live conditions = conditions_in(@stand)
pub live tally = tally_all(@stand)

pub live queue = queue_for(@stand)

pub live current: Int? = if @picked is some(index) and index < @stand.plot.trees.size {
  index
} else {
  @queue.ready.first()?.index
}

// The good neighbor that the current tree crowds most.
pub live crowded: Int? = if @current is some(index) {
  case_against(@stand, index)?.neighbor
} else {
  none
}

pub live effects: List<Effect> = if @current is some(index) {
  effects_of_cutting(@stand, index)
} else {
  []
}

pub live gap: Circle? = if @current is some(index) and not @stand.is_over_line(index) {
  gap_from_cutting(@stand, index)
} else {
  none
}

// With none, this goes back to the queue.
pub fn pick(index: Int?) { @picked = index }

// Gives the current tree its verdict, unless the stand refuses it.
pub fn give(mark: Mark?) {
  // If the work has changed, the current tree may not be the one that she was looking at.
  if catch_up() { return }
  index = @current else return
  next = @saved.value.with_verdict(@stand, index, mark) catch _ { return }
  commit(next)
}

// What came of a dialog's Apply or Load. Unless it's `done`, nothing was saved, and the dialog
// stays open to show her why.
pub type Outcome = done | would_undo_other_tab | would_take_back_unnamed_cuts

// The work that a dialog would save, and the marks that it would have if none were taken back.
type Proposal { work: Work, all_marks: Map<Int, Mark> }

// A dialog saves nothing that it hasn't shown her, even if another tab has saved meanwhile. Both
// closures are run after catching up, so they see the latest work.
fn commit_as_shown(undoes_other_tab: fn() -> Bool, propose: fn() -> Proposal) -> Outcome {
  was_behind = catch_up()
  if undoes_other_tab() { return :would_undo_other_tab }
  Proposal { work, all_marks } = propose()
  if was_behind and work.marks != all_marks { return :would_take_back_unnamed_cuts }
  commit(work)
  :done
}

pub fn has_limits(limits: Limits) -> Bool { @limits == limits }

pub fn has_tree(index: Int, tree: Tree) -> Bool { @stand.plot.trees.get(index) == tree }

pub fn set_limits(opened_on: Limits, limits: Limits) -> Outcome {
  commit_as_shown(
    () => not has_limits(opened_on),
    () => Proposal {
      work: Work.within(limits, @plot, @stand.marks),
      all_marks: @saved.value.marks,
    },
  )
}

// A file may replace any limits, so long as its preview has said that it will.
pub fn load(survey: Survey) -> Outcome {
  was_warned = survey.replaces(@limits)
  commit_as_shown(
    () => survey.replaces(@limits) and not was_warned,
    () => Proposal { work: survey.work(@limits), all_marks: survey.marks },
  )
}

// `tree` is the one at `index` as it was when the form opened.
pub fn correct(index: Int, tree: Tree, correction: Correction) -> Outcome {
  if tree.corrected(correction) == tree { return :done }
  outcome = commit_as_shown(
    () => not has_tree(index, tree),
    () => Proposal {
      work: Work.corrected(@stand, index, correction),
      all_marks: @saved.value.marks,
    },
  )
  if outcome == :done { @picked = index }
  outcome
}

// A tab that was asleep may have missed another's save, so each change begins with this. Returns
// whether the work has changed.
fn catch_up() -> Bool {
  before = copy @saved.value
  @saved.read_again()
  not before.is_same_as(@saved.value)
}

fn commit(work: Work) {
  if work.is_same_as(Work { ..@saved.value, marks: @stand.marks }) {
    // Nothing has changed, but the last save may have failed, so it's made again. Saving `work`
    // would drop the cuts in `taken_back`, which are still to be named.
    @saved.set(@saved.value)
  } else {
    @history.record((@saved.value, @picked))
    @saved.set(work)
  }

  @picked = none
}

fn show(step: (Work, Int?)) {
  @saved.set(step.0)
  @picked = step.1
}

pub fn undo() {
  if catch_up() { return }
  var step = (copy @saved.value, copy @picked)
  if @history.undo(edit step) { show(step) }
}

pub fn redo() {
  if catch_up() { return }
  var step = (copy @saved.value, copy @picked)
  if @history.redo(edit step) { show(step) }
}

// Once another tab has saved, an undo here would erase its work.
fn forget_history() {
  @history.clear()
  @picked = none
}
