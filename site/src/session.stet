// The forester's work, which is saved in the browser, and the tree that she's looking at.
import storage
import extra/undo { History }
import ./rules/forecast { Effect, conditions_in, effects_of_cutting, gap_from_cutting }
import ./rules/geometry { Circle }
import ./rules/plot { Correction, Limits, Plot, Tree }
import ./rules/plot_file { Survey }
import ./rules/queue { case_against, queue_for }
import ./rules/stand { Mark, Stand }
import ./rules/tally { species_of, tally_all }
import ./rules/work { Work, cuts_taken_back }
import ./sample { sample_plot }

// Earlier versions of the page saved here. It's only read, and stands in until the next change.
live saved_earlier = storage.slot("thinning", Work { plot: Frozen.of(sample_plot()) })

// In any other area, a browser that's killed can lose a minute of verdicts.
live saved = storage.slot(
  "thinning",
  @saved_earlier.value,
  area: :unsent,
  shows_notice: false,
  on.outside_change: forget_history(),
)

// Each step has the tree that was picked, so that undoing a verdict shows that tree again.
var history = History<(Work, Int?)>.new()
pub live can_undo = @history.can_undo()
pub live can_redo = @history.can_redo()

pub live is_unreadable =
  @saved.is_unreadable or (@saved.found is none and @saved_earlier.is_unreadable)

pub live is_unsaved = @saved.has_failed

// A tree that she chose herself, in place of the queue's.
pub var picked: Int? = none

// This is `@saved.value.stand()`, without measuring the buffers again at each verdict.
pub live stand = @unthinned.remarked(@limits, @saved.value.marks)

// Stored cuts that the limits forbid. They stay stored until her next change, and are named till
// then.
pub live taken_back = cuts_taken_back(@stand.plot.trees, @saved.value.marks, @stand.marks)

pub live conditions = conditions_in(@stand)
pub live tally = tally_all(@stand)

live plot = @saved.value.plot
live limits = @saved.value.limits

// The trees are left out of these, so that correcting one doesn't measure the ground again.
live land = Plot { ..@plot.value, trees: [] }
live bare_ground = Stand(@land, @limits)

pub live species = species_of(@unthinned)
pub live unthinned = @bare_ground.with_trees(@plot.trees)
pub live conditions_before = conditions_in(@unthinned)

pub live queue = queue_for(@stand)

pub live current: Int? = if @picked is some(index) and index < @stand.plot.trees.size {
  index
} else {
  @queue.ready.first()?.index
}

// The good neighbor that the current tree crowds most.
pub live crowded: Int? = if @current is some(index) {
  case_against(@stand, index)?.neighbor
} else {
  none
}

pub live effects: List<Effect> = if @current is some(index) {
  effects_of_cutting(@stand, index)
} else {
  []
}

pub live gap: Circle? = if @current is some(index) and not @stand.is_over_line(index) {
  gap_from_cutting(@stand, index)
} else {
  none
}

// With none, this goes back to the queue.
pub fn pick(index: Int?) { @picked = index }

// Gives the current tree its verdict, unless the stand refuses it.
pub fn give(mark: Mark?) {
  // If the work has changed, the current tree may not be the one that she was looking at.
  if catch_up() { return }
  index = @current else return
  next = @saved.value.with_verdict(@stand, index, mark) catch _ { return }
  commit(next)
}

// Returns false, and changes nothing, if the saved limits are no longer those that the form opened
// on, or if this would take back a cut that the form may not have named.
pub fn set_limits(opened_on: Limits, limits: Limits) -> Bool {
  was_behind = catch_up()
  if @limits != opened_on { return false }
  work = Work.within(limits, @plot, @stand.marks)
  if was_behind and work.marks != @saved.value.marks { return false }
  commit(work)
  true
}

// Returns false, and changes nothing, if that would take back a cut that the preview may not have
// named, or replace the limits when it hadn't said so.
pub fn load(survey: Survey) -> Bool {
  shown = copy @limits
  was_behind = catch_up()
  if survey.limits == shown and @limits != shown { return false }
  work = survey.work(@stand.limits)
  if was_behind and work.marks != survey.marks { return false }
  commit(work)
  true
}

pub fn has_tree(index: Int, tree: Tree) -> Bool { @stand.plot.trees.get(index) == tree }

// Returns false, and changes nothing, if the tree at `index` is no longer the one that the form
// shows, or if this would take back a cut that the form may not have named.
pub fn correct(index: Int, tree: Tree, correction: Correction) -> Bool {
  if tree.corrected(correction) == tree { return true }
  was_behind = catch_up()
  if not has_tree(index, tree) { return false }
  work = Work.corrected(@stand, index, correction)
  if was_behind and work.marks != @saved.value.marks { return false }
  commit(work)
  @picked = index
  true
}

// A tab that was asleep may have missed another's save, so each change begins with this. Returns
// whether the work has changed.
fn catch_up() -> Bool {
  shown = copy @saved.value
  @saved.read_again()
  not shown.is_same_as(@saved.value)
}

fn commit(work: Work) {
  is_change = not work.is_same_as(Work { ..@saved.value, marks: @stand.marks })
  if is_change { @history.record((@saved.value, @picked)) }
  @saved.set(if is_change { work } else { @saved.value })
  @picked = none
}

fn show(step: (Work, Int?)) {
  @saved.set(step.0)
  @picked = step.1
}

pub fn undo() {
  if catch_up() { return }
  var step = (copy @saved.value, copy @picked)
  if @history.undo(edit step) { show(step) }
}

pub fn redo() {
  if catch_up() { return }
  var step = (copy @saved.value, copy @picked)
  if @history.redo(edit step) { show(step) }
}

// Once another tab has saved, an undo here would erase its work.
fn forget_history() {
  @history.clear()
  @picked = none
}
