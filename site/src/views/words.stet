// How measurements are written on the page.
import ../rules/geometry { Circle, foot }
import ../rules/plot { Plot, Tree, widest_gap_limit }
import ../rules/timber { Volume }

// Writes a number of tenths, with no decimal point if it's whole.
pub fn tenths(count: Int) -> Text {
  (F64(count) / 10.0).to_fixed(if count % 10 == 0 { 0 } else { 1 })
}

pub fn feet(length: Int) -> Text { "{tenths(length)} ft" }

pub fn acres(plot: Plot) -> Text {
  area = "{(F64(plot.twice_area()) / F64(2 * 43_560 * foot * foot)).to_fixed(2)} acres"
  if plot.is_estimated { "{area} (estimated)" } else { area }
}

pub const no_corners =
  "It has no corners, so its area and density are estimated from where its trees stand."

// A density is rounded down, so that one that's just under a limit doesn't read as the limit.
pub fn density(thousandths: Int) -> Text { "{thousandths / 1000}.{thousandths / 100 % 10}" }

// The circle touches no crown, so the gap is a little wider, and is rounded up to the next foot.
// That way a gap reads as wider than the limit just when the limit forbids it.
pub fn gap(widest: Circle?) -> Text {
  circle = widest else return "no gap"
  across = circle.radius * 2 / foot
  if across >= widest_gap_limit { return "a gap of over {widest_gap_limit} ft" }
  "a gap of {across + 1} ft"
}

pub fn volume(amount: Volume) -> Text {
  if amount.board_feet > 0 { return "{amount.board_feet.with_commas()} bd ft" }
  if amount.cords > 0 { "{amount.cords} cords" } else { "None" }
}

pub fn tree_name(tree: Tree) -> Text { "{tree.species} {tree.tag}" }

pub fn tags(trees: [Tree]) -> Text { trees.map(tree => tree.tag).join(", ") }

expect [120, 125, -5].map(tenths) == ["12", "12.5", "-0.5"]
