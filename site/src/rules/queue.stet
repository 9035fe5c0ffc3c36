// Which tree to ask the forester about next.
import ./light { competition, crowding }
import ./stand { Mark, Obstacle, Stand }

// A tree that could be cut, and the good neighbor that it crowds most.
pub data Suggestion { key index: Int, neighbor: Int, urgency: Int }

// `held` has the reason for each of the plot's trees that crowds a good one, but can't be cut.
pub data Queue { ready: List<Suggestion>, held: List<Obstacle> }

// A good tree is one that's worth giving room to, and is the owner's.
pub fn is_good(stand: Stand, index: Int) -> Bool {
  if stand.is_over_line(index) { return false }
  is_favored(stand, index) or (stand.plot.trees[index].quality == :good and not stand.is_cut(index))
}

fn is_favored(stand: Stand, index: Int) -> Bool { stand.marks.get(index) == Mark.favored }

// How much a good neighbor is crowded by this tree. A favored neighbor counts double.
fn urgency(stand: Stand, index: Int, neighbor: Int) -> Int {
  require 0 <= index < stand.plot.trees.size and 0 <= neighbor < stand.plot.trees.size
  claim if result > 0 { is_good(stand, neighbor) }
  claim if stand.is_cut(index) or stand.is_cut(neighbor) { result == 0 }

  // Between two standing trees, this is the whole score, so it can't be zero for them all.
  spec rival = stand.plot.trees[index]
  spec crowded = stand.plot.trees[neighbor]
  spec is_worth_room =
    crowded.quality == :good and (rival.quality != :good or rival.diameter <= crowded.diameter)
  spec weight = if stand.plot.is_over_line(crowded) {
    0
  } else if stand.marks.get(neighbor) == Mark.favored {
    2
  } else if is_worth_room {
    1
  } else {
    0
  }

  claim if index != neighbor and not stand.is_cut(index) and not stand.is_cut(neighbor) {
    result == weight * crowding(rival, crowded)
  }

  claim if index == neighbor { result == 0 }

  amount = competition(stand, index, neighbor)
  if amount == 0 or not is_good(stand, neighbor) { return 0 }
  if is_favored(stand, neighbor) { return 2 * amount }

  // The largest trees crowd the most, so without this the queue would begin with the very best.
  tree = stand.plot.trees[index]
  is_better = tree.quality == :good and tree.diameter > stand.plot.trees[neighbor].diameter
  if is_better { 0 } else { amount }
}

// The best reason to cut this tree, if there's any. It says nothing of the limits.
pub fn case_against(stand: Stand, index: Int) -> Suggestion? {
  require 0 <= index < stand.plot.trees.size
  claim if result is some(found) { found.index == index and is_true_of(found, stand) }
  claim every neighbor in 0..stand.plot.trees.size {
    urgency(stand, index, neighbor) <= (result?.urgency else 0)
  }

  var best: Suggestion? = none
  for neighbor in 0..stand.plot.trees.size {
    amount = urgency(stand, index, neighbor)
    if amount > (best?.urgency else 0) { best = Suggestion { index, neighbor, urgency: amount } }
  }

  best
}

spec fn is_true_of(suggestion: Suggestion, stand: Stand) -> Bool {
  0 <= suggestion.index < stand.plot.trees.size
    and 0 <= suggestion.neighbor < stand.plot.trees.size
    and suggestion.urgency == urgency(stand, suggestion.index, suggestion.neighbor)
    and suggestion.urgency > 0
}

spec fn is_open_to_cut(stand: Stand, index: Int) -> Bool {
  0 <= index < stand.plot.trees.size and not stand.marks.has(index) and stand.may_cut(index)
}

pub fn queue_for(stand: Stand) -> Queue {
  // Each suggestion crowds a good tree, has no verdict yet, and can be cut within the limits.
  claim every it in result.ready { is_true_of(it, stand) and is_open_to_cut(stand, it.index) }

  // None stands over the boundary or is touched by it, and none is for the adjoining owner's sake.
  claim every it in result.ready {
    not stand.plot.is_over_line(stand.plot.trees[it.index])
      and not stand.plot.line_touches(stand.plot.trees[it.index])
      and not stand.plot.is_over_line(stand.plot.trees[it.neighbor])
  }

  // No such tree crowds a good one more than the first does. If there's any, there is a first.
  claim every index in 0..stand.plot.trees.size {
    every neighbor in 0..stand.plot.trees.size {
      if is_open_to_cut(stand, index) {
        urgency(stand, index, neighbor) <= (result.ready.first()?.urgency else 0)
      }
    }
  }

  var ready = List<Suggestion>(), held = List<Obstacle>()
  for index in 0..stand.plot.trees.size {
    invariant every done in 0..index {
      every neighbor in 0..stand.plot.trees.size {
        if is_open_to_cut(stand, done) and urgency(stand, done, neighbor) > 0 {
          any found in ready { found.urgency >= urgency(stand, done, neighbor) }
        }
      }
    }

    if stand.marks.has(index) or stand.is_over_line(index) { continue }
    suggestion = case_against(stand, index) else continue
    if stand.obstacle(index) is some(obstacle) {
      held.push(obstacle)
    } else {
      ready.push(suggestion)
    }
  }

  ready.sort_by(suggestion => -suggestion.urgency)
  prove every found in ready { found.urgency <= ready[0].urgency }
  Queue { ready, held }
}
