// Estimates of a tree's size and of the wood in it, for an eastern North American woodlot.
import unicode
import ./geometry { foot }
import ./plot { CrownRadius, Diameter, Height, Tree, inch }

pub type Cords = Decimal(2)

// A tree is sold either as sawlogs or as cordwood, so one of these is zero for a single tree.
pub data Volume { board_feet: Int = 0, cords: Cords = 0 }

const conifers: List<Text> = [
  "arborvitae", "baldcypress", "cedar", "cypress", "fir", "hemlock", "juniper", "larch", "pine",
  "redcedar", "redwood", "spruce", "tamarack",
]

pub fn is_conifer(species: Str) -> Bool {
  name = species.lower_ascii()
  unicode.split_where(name, letter => not unicode.is_letter(letter)).any(word => conifers.has(word))
}

pub fn usual_height(diameter: Diameter) -> Height {
  feet = 4.5 + 90.0 * (1.0 - (-0.1 * inches(diameter)).exp())
  feet.round().to_int_clamped() * foot
}

pub fn usual_crown_radius(species: Str, diameter: Diameter) -> CrownRadius {
  3 * foot + diameter * (if is_conifer(species) { 45 } else { 60 }) / 100
}

// Each tree's volume is rounded here, so that a list's rows add up to its total.
pub fn volume_of(tree: Tree) -> Volume {
  if is_sawtimber(tree) { return Volume { board_feet: board_feet(tree) } }
  if tree.diameter >= 5 * inch { Volume { cords: cords(tree) } } else { Volume {} }
}

fn inches(diameter: Diameter) -> F64 { F64(diameter) / F64(inch) }

fn is_sawtimber(tree: Tree) -> Bool {
  least_inches = if is_conifer(tree.species) { 9 } else { 11 }
  tree.quality != :poor and tree.diameter >= least_inches * inch and logs(tree) >= 1.0
}

// How many 16-foot logs the stem holds, in halves. A good stem is clear for more of its height.
fn logs(tree: Tree) -> F64 {
  clear_percent = if tree.quality == :good { 50 } else { 40 }
  half_logs = tree.height * clear_percent / 100 / (8 * foot)
  F64(min(half_logs, 8)) / 2.0
}

// This is Wiant and Castaneda's fit to the International ¼-inch rule, for form class 78.
fn board_feet(tree: Tree) -> Int {
  (d, l) = (inches(tree.diameter), logs(tree))
  constant = 1.52968 * l * l + 9.58615 * l - 13.35212
  linear = 1.7962 - 0.27465 * l * l - 2.59995 * l
  quadratic = 0.04482 - 0.00961 * l * l + 0.45997 * l
  (constant + linear * d + quadratic * d * d).round().to_int_clamped()
}

// A stem fills about 42% of the cylinder around it, and a cord has about 80 cubic feet of wood.
fn cords(tree: Tree) -> Cords {
  cylinder = 0.005454 * inches(tree.diameter).powi(2) * F64(tree.height) / F64(foot)
  Cords.units((100.0 * cylinder * 0.42 / 80.0).round().to_int_clamped())
}
