// What would change if the current tree were cut.
import fields
import icons { Icon }
import extra/data_table { column }
import ../rules/exposure { wind_risk }
import ../rules/forecast { Effect }
import ../rules/queue { is_good }
import ../rules/stand { Stand }
import ../session
import ./colors { species_color }
import ./words

data Row {
  name: Text,
  species: Text,
  is_good: Bool,
  is_over_line: Bool,
  light_now: Int,
  light_gain: Int,
  open_now: Int,
  open_after: Int,
  is_at_risk: Bool,
}

pub Row is fields.Fields

fn row_for(stand: Stand, effect: Effect) -> Row {
  tree = stand.plot.trees[effect.index]
  Row {
    name: words.tree_name(tree),
    species: tree.species,
    is_good: is_good(stand, effect.index),
    is_over_line: stand.is_over_line(effect.index),
    light_now: effect.light_now,
    light_gain: effect.light_after - effect.light_now,
    open_now: effect.open_now,
    open_after: effect.open_after,
    is_at_risk: wind_risk(tree, effect.open_after) == :high,
  }
}

pub view Forecast(index: Int) {
  live rows = session.effects.map(effect => row_for(session.stand, effect))
  live columns = [
    column("name", "Neighbor", width: 158),
    column("light_gain", "Light", width: 80),
    column("open_after", "Open sides", width: 88),
  ]
  live table = data_table.table(@rows, row => row.name, @columns, is_paged: false)

  <div class="forecast">
    <p>
      "A cut would leave "
      <b>"{words.density(session.stand.density_without(:whole_plot, index))} sq ft"</b>
      " to the acre"
      if session.stand.buffer_cover() == :some_of_it {
        " over the whole plot, "
        <b>{words.density(session.stand.density_without(:outside_buffers, index))}</b>
        " outside the buffers"
      }
      ", and " <b>{words.gap(session.gap)}</b> "."
    </p>
    <data_table.Table
      table={@table}
      label="Its neighbors, now and after a cut"
      empty="It neither crowds nor shelters another tree."
      cards={false}
      class="neighbors"
    >
      view cell(row, field) { <Cell row={row} field={field}/> }
    </data_table.Table>
    if @rows.any(row => row.is_at_risk) {
      <p class="sign-key muted"><WindSign/> " " <span>"High wind risk after this cut"</span></p>
    }
  </div>
}

view Cell(row: Row, field: Str) {
  match field {
    "name" => {
      <span class="swatched">
        <i
          class="swatch species-{species_color(row.species)}"
          class.over-line={row.is_over_line}
        ></i>
        {row.name}
        if row.is_good { " " <span class="badge success">"good"</span> }
        if row.is_over_line { " " <span class="badge">"over the line"</span> }
      </span>
    }
    "light_gain" => <Change now={row.light_now} after={row.light_now + row.light_gain} unit="%"/>
    else => {
      if row.is_at_risk { <WindSign/> " " }
      <Change now={row.open_now} after={row.open_after}/>
    }
  }
}

view WindSign() {
  <span class="badge warning">
    <Icon name={icons.wind}/><span class="sr-only">"wind risk"</span>
  </span>
}

view Change(now: Int, after: Int, unit: Str = "") {
  if now == after {
    <span class="muted">"{now}{unit}"</span>
  } else {
    <span class="muted">"{now} → "</span>
    <b>"{after}{unit}"</b>
  }
}
