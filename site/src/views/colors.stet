// The colors of the crowns. Each species has the same one wherever it's drawn.
import ../rules/timber { is_conifer }
import ../session

// Broadleaves and conifers each have their own colors, and the rarest of each share their last.
const broadleaf_colors = 7
const conifer_colors = 4

live conifers = session.species.filter(species => is_conifer(species))
live broadleaves = session.species.filter(species => not is_conifer(species))

pub fn species_color(species: Str) -> Int {
  if @conifers.find_where(it => it == species) is some(rank) {
    return broadleaf_colors + min(rank, conifer_colors - 1)
  }

  min(@broadleaves.find_where(it => it == species) else broadleaf_colors, broadleaf_colors - 1)
}

pub view SpeciesName(species: Str) {
  <span class="swatched"><i class="swatch species-{species_color(species)}"></i>{species}</span>
}

// What the plan's colors stand for.
pub table Lens | label: Str {
  species      | "Species"
  quality      | "Quality"
  light        | "Light"
  wind         | "Wind risk"
}

pub table LightBand | label: Str {
  deep_shade        | "Under 30%"
  shade             | "30–44%"
  partial           | "45–59%"
  bright            | "60–79%"
  full              | "80% and up"
}

pub table band_for(light_percent: Int) -> LightBand {
  0..=29  => :deep_shade
  30..=44 => :shade
  45..=59 => :partial
  60..=79 => :bright
  else    => :full
}
