// Each species has one color on the plan, in the side view and in the report.
import ../session

// The rarest species share the last color.
const color_count = 10

pub fn species_color(species: Str) -> Int {
  min(session.species.find_where(it => it == species) else color_count, color_count - 1)
}

pub view SpeciesName(species: Str) {
  <span class="swatched"><i class="swatch species-{species_color(species)}"></i>{species}</span>
}
