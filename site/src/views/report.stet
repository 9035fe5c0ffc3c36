// What the owner gets: the harvest, the woods that remain, and the marking list.
import icons { Icon }
import extra/data_table { column }
import ../downloads { download }
import ../rules/marking_list { marking_list, marking_list_csv }
import ../session
import ./boundary_trees { BoundaryTrees }
import ./mix { SizeChart, SpeciesTable }
import ./plan { Plan }
import ./plan_panel { PlanKey }
import ./scoreboard { Scoreboard }
import ./words

pub view Report() {
  live name = session.stand.plot.name
  live limits = session.stand.limits
  live favored = session.stand.marks.count((_, mark) => mark == :favored)

  <article class="report">
    <header>
      <hgroup>
        <h2>"Thinning plan for {@name}"</h2>
        <p id="summary">
          "Cut {session.tally.trees_cut} of {session.tally.trees_before.with_noun("tree")}, and favor {@favored}. "
          "No cut takes the stand below {@limits.min_density} sq ft/acre, "
          if session.stand.buffer_cover() == :some_of_it {
            "over the whole plot or outside the buffers, "
          }
          "opens a gap over {@limits.max_gap_feet} ft, "
          "or takes a habitat tree or one within {@limits.buffer_feet} ft of a stream. "
          "Trees of {@limits.min_canopy_inches} in or more are the canopy, and no smaller one closes a gap in it."
        </p>
        <p>
          "The plot is {words.acres(session.stand.plot)}."
          if session.stand.plot.is_estimated { " {words.no_corners}" }
        </p>
        <BoundaryTrees plot={session.stand.plot}/>
      </hgroup>
      <div class="row screen-only">
        <button on.click={download("{@name} marking list", marking_list_csv(session.stand))}>
          <Icon name={icons.download}/>"Download the list"
        </button>
        <button class="primary" on.click={Window.print()}>
          <Icon name={icons.printer}/>"Print"
        </button>
      </div>
    </header>
    <Scoreboard/>
    <section class="panel">
      <h3>"The species that remain, and the timber from each"</h3><SpeciesTable/>
    </section>
    <div class="pair">
      <section class="panel"><h3>"The sizes that remain"</h3><SizeChart/></section>
      <section class="panel">
        <h3>"The woods after thinning"</h3>
        <Plan lens={:species}/>
        <PlanKey lens={:species}/>
      </section>
    </div>
    <section class="panel"><h3>"Marking list"</h3><MarkingList/></section>
    <p class="muted">
      "Volumes are estimates from each tree's diameter, height and quality, by the International "
      "¼-inch rule. Light and wind risk are indexes for comparing choices, and aren't measured."
    </p>
  </article>
}

view MarkingList() {
  live entries = marking_list(session.stand)
  live columns = [
    column("tag", "Tag", width: 110),
    column("mark", "Mark", width: 92),
    column("species", "Species", width: 186),
    column("quality", "Quality", width: 100),
    column("dbh", "Inches", width: 100),
    column("x", "x, ft", width: 84),
    column("y", "y, ft", width: 84),
    column("board_feet", "Bd ft", width: 88),
    column("cords", "Cords", width: 96),
  ]
  live table = data_table.table(@entries, entry => entry.tag, @columns, is_paged: false)

  <data_table.Table
    table={@table}
    label="Marking list"
    empty="No tree is marked to cut or favor yet."
    class="marking-list"
  >
    // The table's own body draws only the rows in view, and once scrolled leaves those off paper.
    view body() {
      for index, row in @table.page key row.id {
        <data_table.TableRow table={@table} index={index} row={row}/>
      }
    }
  </data_table.Table>
}
