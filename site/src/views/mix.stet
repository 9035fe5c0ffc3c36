// The mix of species and of sizes, before and after the thinning.
import fields
import extra/data_table { column }
import ../rules/tally { SizeClass, Tally, tally_size, tally_species }
import ../rules/timber { Cords }
import ../session
import ./colors { SpeciesName, species_color }

// The shares are percentages of the basal area.
data Row {
  species: Text,
  share_before: Int,
  share_left: Int,
  trees_left: Int,
  trees_cut: Int,
  board_feet: Int,
  cords: Cords,
}

pub Row is fields.Fields

fn percent(part: Int, whole: Int) -> Int {
  if whole == 0 { 0 } else { (200 * part + whole) / (2 * whole) }
}

fn row_for(species: Str, tally: Tally, all: Tally) -> Row {
  Row {
    species,
    share_before: percent(tally.stems_before, all.stems_before),
    share_left: percent(tally.stems_left(), all.stems_left()),
    trees_left: tally.trees_left(),
    trees_cut: tally.trees_cut,
    board_feet: tally.board_feet,
    cords: tally.cords,
  }
}

pub view SpeciesTable() {
  live rows =
    session.species.map(it => row_for(it, tally_species(session.stand, it), session.tally))
  live columns = [
    column("species", "Species", width: 220),
    column("share_left", "Share of basal area", width: 230),
    column("share_before", "Before", width: 100),
    column("trees_left", "Trees left", width: 116),
    column("trees_cut", "Cut", width: 80),
    column("board_feet", "Bd ft", width: 96),
    column("cords", "Cords", width: 96),
  ]
  live table = data_table.table(@rows, row => row.species, @columns, is_paged: false)

  <data_table.Table table={@table} label="Species" class="species-mix">
    view cell(row, field) {
      match field {
        "species" => <SpeciesName species={row.species}/>
        "share_before" => "{row.share_before}%"
        "share_left" => <Share row={row}/>
        else => "{@table.cell_text(row, field)}"
      }
    }
  </data_table.Table>
}

view Share(row: Row) {
  <span class="share">
    <span>
      <i class="species-{species_color(row.species)}" style.width="{row.share_left}%"></i>
    </span>
    <b>"{row.share_left}%"</b>
  </span>
}

pub view SizeChart() {
  live tallies = SizeClass.all.map(size => tally_size(session.stand, size))
  live most = @tallies.map(tally => tally.trees_before).max() else 0

  <ul class="sizes">
    for at, size in SizeClass.all key at {
      tally = @tallies[at]
      <li>
        <span class="count"><b>"{tally.trees_left()}"</b> " of {tally.trees_before}"</span>
        <span class="column">
          <i class="taken" style.height="{percent(tally.trees_cut, @most)}%"></i>
          <i class="kept" style.height="{percent(tally.trees_left(), @most)}%"></i>
        </span>
        <span>{size.label}</span>
        <small class="muted">{size.range}</small>
      </li>
    }
  </ul>
  <p class="muted">"Green trees stay, and striped ones are cut."</p>
}
