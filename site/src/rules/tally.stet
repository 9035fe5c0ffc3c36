// What the thinning takes and what it leaves, of the plot's own trees.
import ./density { density_of, stem_size }
import ./plot { Plot, Tree, inch }
import ./stand { Stand }
import ./timber { Cords, volume_of }

pub data Tally {
  trees_before: Int = 0,
  trees_cut: Int = 0,
  stems_before: Int = 0,
  stems_cut: Int = 0,
  board_feet: Int = 0,
  cords: Cords = 0,
}

pub fn Tally.trees_left(self) -> Int { @trees_before - @trees_cut }
pub fn Tally.stems_left(self) -> Int { @stems_before - @stems_cut }

// What the owner has on a plot before any thinning.
pub data Stock { trees: Int, habitat_trees: Int, density: Int }

// This takes a Plot, since a Stand can take seconds to measure its buffers.
pub fn stock_on(plot: Plot) -> Stock {
  own = plot.trees.filter(tree => plot.footing_of(tree) != :over_line)
  Stock {
    trees: own.size,
    habitat_trees: own.count(tree => tree.is_habitat),
    density: density_of(own.sum(stem_size), plot),
  }
}

pub table SizeClass | label: Str      | range: Str {
  sapling           | "Saplings"      | "under 5 in"
  small_pole        | "Small poles"   | "5–7.9 in"
  large_pole        | "Large poles"   | "8–10.9 in"
  small             | "Small timber"  | "11–14.9 in"
  medium            | "Medium timber" | "15–19.9 in"
  large             | "Large timber"  | "20 in and up"
}

table class_for(whole_inches: Int) -> SizeClass {
  0..=4   => :sapling
  5..=7   => :small_pole
  8..=10  => :large_pole
  11..=14 => :small
  15..=19 => :medium
  else    => :large
}

fn tally_where(stand: Stand, counts: fn(Tree) -> Bool) -> Tally {
  var tally = Tally {}
  for index, tree in stand.plot.trees {
    if stand.is_over_line(index) or not counts(tree) { continue }
    tally.trees_before += 1
    tally.stems_before += stem_size(tree)
    if not stand.is_cut(index) { continue }
    volume = volume_of(tree)
    tally.trees_cut += 1
    tally.stems_cut += stem_size(tree)
    tally.board_feet += volume.board_feet
    tally.cords += volume.cords
  }

  tally
}

pub fn tally_all(stand: Stand) -> Tally { tally_where(stand, _ => true) }

pub fn tally_species(stand: Stand, species: Str) -> Tally {
  tally_where(stand, tree => tree.species == species)
}

pub fn tally_size(stand: Stand, size: SizeClass) -> Tally {
  tally_where(stand, tree => class_for(tree.diameter / inch) == size)
}

// The species with the most basal area before the thinning comes first.
pub fn species_of(stand: Stand) -> List<Text> {
  var stems = Map<Text, Int>()
  for index, tree in stand.plot.trees {
    if not stand.is_over_line(index) { stems.get_or_insert(tree.species, 0) += stem_size(tree) }
  }

  stems.keys().sorted_by(species => -stems[species])
}
