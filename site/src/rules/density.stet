// A stand's density is its basal area: the cross section of its stems, in square feet to the acre.
import ./geometry { square }
import ./ground { Share, whole_share }
import ./plot { Plot, Tree }

// A stem of d inches covers πd² / 576 square feet, and an acre is 43,560 square feet. This is
// 1,000 × π × 43,560 / 576, rounded down so that a stand never seems denser than it is.
pub const basal_area_factor = 237_582

// This is in proportion to the stem's cross section, and is exact.
pub fn stem_size(tree: Tree) -> Int { square(tree.diameter) }

// The density of stems whose sizes add up to `stems`, on this share of a plot. It's in thousandths,
// rounded down.
pub fn density_of(stems: Int, plot: Plot, share: Share = whole_share) -> Int {
  2 * stems * basal_area_factor * whole_share / (plot.twice_area() * share)
}
