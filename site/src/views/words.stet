// How measurements are written on the page.
import ../rules/geometry { Rectangle, foot }
import ../rules/plot { Tree }

// Writes a number of tenths, with no decimal point if it's whole.
pub fn tenths(count: Int) -> Text {
  (F64(count) / 10.0).to_fixed(if count % 10 == 0 { 0 } else { 1 })
}

pub fn feet(length: Int) -> Text { "{tenths(length)} ft" }

pub fn acres(bounds: Rectangle) -> Text {
  "{(F64(bounds.area()) / F64(43_560 * foot * foot)).to_fixed(2)} acres"
}

pub fn tree_name(tree: Tree) -> Text { "{tree.species} {tree.tag}" }

expect [120, 125, -5].map(tenths) == ["12", "12.5", "-0.5"]
