// A stand's density is its basal area: the cross section of its stems, in square feet to the acre.
import ./geometry { square }
import ./plot { MinDensity, Plot, Tree }

// A stem of d inches covers πd² / 576 square feet, and an acre is 43,560 square feet. This is
// 1,000 × π × 43,560 / 576, rounded down so that a stand never seems denser than it is.
const basal_area_factor = 237_582

// The density that these trees give the plot, in thousandths, rounded down.
pub fn density_of(trees: [Tree], plot: Plot) -> Int {
  trees.sum(tree => square(tree.diameter)) * basal_area_factor / plot.bounds.area()
}

pub fn is_dense_enough(trees: [Tree], plot: Plot, least: MinDensity) -> Bool {
  density_of(trees, plot) >= least * 1000
}
