// What a cut would do to the trees around it, and how the whole stand is doing.
import ./exposure { can_shelter, open_sides, wind_risk }
import ./gaps { widest_gap }
import ./geometry { Circle }
import ./light { competition, crowding, light_percent }
import ./plot { Tree, widest_gap_limit }
import ./queue { is_good }
import ./stand { Mark, Stand }

pub data Effect { key index: Int, light_now: Int, light_after: Int, open_now: Int, open_after: Int }

// Lists the standing trees that this one crowds or shelters. The good ones come first, and then
// those that would gain the most light.
pub fn effects_of_cutting(stand: Stand, cut: Int) -> List<Effect> {
  var effects = List<Effect>()
  for index, tree in stand.plot.trees {
    if index == cut or stand.is_cut(index) { continue }
    is_crowded = competition(stand, cut, index) > 0
    if not is_crowded and not can_shelter(stand.plot.trees[cut], tree) { continue }
    effect = Effect {
      index,
      light_now: light_percent(stand, index),
      light_after: light_percent(stand, index, without: cut),
      open_now: open_sides(stand, index).size,
      open_after: open_sides(stand, index, without: cut).size,
    }

    if is_crowded or effect.open_after > effect.open_now { effects.push(effect) }
  }

  effects.sorted_by(it => (not is_good(stand, it.index), it.light_now - it.light_after))
}

pub fn gap_from_cutting(stand: Stand, cut: Int) -> Circle? {
  require 0 <= cut < stand.plot.trees.size

  // The forecast's gap is as wide as the limit just when that forbids the cut.
  claim ((result?.radius else 0) >= stand.limits.gap_radius()) == not stand.leaves_no_gap(cut)

  widest_gap(stand.plot, stand.plot.trees[cut], stand.stand_ins(cut), widest_gap_limit)
}

// The cut trees that would take some of this one's light if they stood, oldest cut first. Room is
// only made for a good tree, so any other has none.
pub fn cuts_that_made_room(stand: Stand, index: Int) -> List<Tree> {
  require 0 <= index < stand.plot.trees.size

  spec tree = stand.plot.trees[index]
  spec is_worth_room = not stand.plot.is_over_line(tree)
    and not stand.is_cut(index)
    and (tree.quality == :good or stand.marks.get(index) == Mark.favored)
  claim every cut, rival in stand.plot.trees {
    if is_worth_room and stand.is_cut(cut) and crowding(rival, tree) > 0 { result.has(rival) }
  }

  claim every named in result {
    is_worth_room
      and crowding(named, tree) > 0
      and any cut, rival in stand.plot.trees { named == rival and stand.is_cut(cut) }
  }

  var found = List<Tree>()
  if not is_good(stand, index) { return found }
  for other, mark in stand.marks {
    invariant every cut, it in stand.plot.trees {
      if stand.is_cut(cut) and crowding(it, tree) > 0 { _rest.has(cut) or found.has(it) }
    }

    rival = stand.plot.trees[other]
    if mark == :cut and crowding(rival, stand.plot.trees[index]) > 0 { found.push(rival) }
  }

  found
}

// One tree's light and exposure. Only the plot's own standing trees count as at risk.
pub data Condition { light: Int, sides_open: Int, is_at_risk: Bool }

pub fn conditions_in(stand: Stand) -> List<Condition> {
  List.filled_by(stand.plot.trees.size, index => {
    sides_open = open_sides(stand, index).size
    is_at_risk = not stand.is_cut(index)
      and not stand.is_over_line(index)
      and wind_risk(stand.plot.trees[index], sides_open) == :high
    Condition { light: light_percent(stand, index), sides_open, is_at_risk }
  })
}

// The average light that the stand's good trees have in these conditions, if it has any good trees.
pub fn light_on_good_trees(stand: Stand, conditions: [Condition]) -> Int? {
  var total = 0, count = 0
  for index, condition in conditions {
    if not is_good(stand, index) { continue }
    total += condition.light
    count += 1
  }

  total.mul_div(1, count, :half_up)
}
