// Loads a plot from a file, after showing what's in it.
import icons { Icon }
import uploads { DropZone, FileButton }
import widgets/dialog { Dialog }
import ../downloads { download, plot_csv }
import ../rules/plot_file { Survey, max_feet_beyond, read_survey }
import ../rules/rows { JoinedRow }
import ../rules/stakes { max_corners }
import ../rules/tally { stock_on }
import ../rules/work { cuts_taken_back }
import ../sample { sample_plot }
import ../session
import ./boundary_trees { BoundaryTrees }
import ./words

const max_bytes = 5_000_000
const problems_shown = 5

const example = """
  tag,species,x,y,dbh,quality,habitat
  1,Red oak,52,40.5,16.2,good,
  2,Beech,61,44,21,poor,yes
  ,corner,0,0,,,
  ,corner,200,0,,,
  ,corner,180,150,,,
  ,corner,0,160,,,
  Brook,stream,0,120,,,
  Brook,stream,200,135,,,
  """

type Chosen = nothing | refused(List<Text>) | ready(Survey)

pub view PlotDialog(on.close) {
  var chosen = Chosen.nothing

  action open_file(files: List<File>) {
    restart if running

    file = files.first() else return
    @chosen = :nothing
    if Files.size(file) > max_bytes {
      @chosen = :refused(["It's too large to be a list of trees."])
    } else if await Files.read_text(file) is some(text) {
      @chosen = choice_from(Files.name(file).cut_last('.').0, text)
    } else {
      @chosen = :refused(["It isn't text. Save it from your spreadsheet as CSV UTF-8."])
    }
  }

  fn load() {
    :ready(survey) = @chosen else return
    if session.load(survey) == :done { on.close() }
  }

  <Dialog aria-label="Load a plot" on.close={on.close()}>
    <h2>"Load a plot"</h2>
    <DropZone class="empty chooser" on.files={open_file(value)}>
      <FileButton accept=".csv,.tsv,.txt" multiple={false} on.files={open_file(value)}>
        "Choose or drop a CSV file"
      </FileButton>
      <button
        class="link"
        on.click={@chosen = :ready(Survey { plot: sample_plot(), marks: Map() })}
      >
        "Use a fresh sample"
      </button>
    </DropZone>
    if @chosen is :refused(problems) { <Problems problems={problems}/> }
    if @chosen is :ready(survey) { <Preview survey={survey}/> } else { <FileFormat/> }
    <footer>
      <button class="ghost" on.click={download(session.stand.plot.name, plot_csv(session.stand))}>
        <Icon name={icons.download}/>"Save the open plot"
      </button>
      <button on.click={on.close()}>"Cancel"</button>
      <button class="primary" disabled={@chosen is not :ready(_)} on.click={load()}>"Load"</button>
    </footer>
  </Dialog>
}

fn choice_from(name: Str, text: Str) -> Chosen {
  survey = read_survey(name, text) catch e { return :refused(e.problems) }
  :ready(survey)
}

view Problems(problems: List<Text>) {
  <div class="alert danger problems" role="alert">
    <b>"That file can't be loaded."</b>
    for i, problem in problems key i {
      if i < problems_shown { <span>{problem}</span> }
    }
    if problems.size > problems_shown { <span>"…and {problems.size - problems_shown} more."</span> }
  </div>
}

view Preview(survey: Survey) {
  plot = survey.plot
  stock = stock_on(plot)
  work = survey.work(session.stand.limits)
  limits = work.limits
  dropped = cuts_taken_back(plot.trees, survey.marks, work.marks)

  <div class="preview stack" role="status">
    <p>
      <b>{plot.name}</b>
      " has {stock.trees.with_noun("tree")} on {words.acres(plot)}, at "
      "{words.density(stock.density)} sq ft/acre, with "
      {stock.habitat_trees.with_noun("habitat tree")}
      if plot.streams.is_empty() { " and no stream." } else { " and a stream buffer." }
    </p>
    if not survey.joined_rows.is_empty() { <JoinedRows rows={survey.joined_rows}/> }
    <BoundaryTrees plot={plot}/>
    if not survey.unmarked.is_empty() {
      <p class="alert warning">
        "A tree over the line takes no mark, so these trees' marks are dropped: {words.tags(survey.unmarked)}."
      </p>
    }
    if plot.is_estimated { <p class="alert warning">{words.no_corners}</p> }
    if not survey.unused_columns.is_empty() {
      <p class="alert warning">"These columns aren't used: {survey.unused_columns.join(", ")}."</p>
    }
    if survey.replaces(session.stand.limits) {
      <p class="alert warning">
        "Its limits take the place of yours: a density of {limits.min_density} sq ft/acre, "
        "a gap of {limits.max_gap_feet} ft, a buffer of {limits.buffer_feet} ft "
        "and a canopy diameter of {limits.min_canopy_inches} in."
      </p>
    }
    if not dropped.is_empty() {
      whose = if survey.limits is none { "Your" } else { "Its" }
      <p class="alert warning">
        "{whose} limits take back {dropped.size} of its cuts: {words.tags(dropped)}."
      </p>
    }
    <p class="muted">"It takes the place of the open plot and its marks."</p>
  </div>
}

view JoinedRows(rows: List<JoinedRow>) {
  lines = rows.map(row => "{row.first} to {row.last}").join(", ")

  <p class="alert warning joined">
    "Quote marks joined some lines, so a tree may be missing: lines {lines} "
    if rows.size == 1 { "were read as one row. " } else { "were each read as one row. " }
    "Check for ditto marks."
  </p>
}

view FileFormat() {
  <pre>{example}</pre>
  <ul class="format muted">
    <li>
      <b>"x"</b>
      " and "
      <b>"y"</b>
      " are feet east and north of any stake, and "
      <b>"dbh"</b>
      " is inches."
    </li>
    <li><b>"quality"</b> " is good, fair or poor. Room is made for the good."</li>
    <li>"Add " <b>"height"</b> " and " <b>"crown_radius"</b> " in feet, or they're estimated."</li>
    <li>
      "Three to {max_corners} "
      <b>"corner"</b>
      " rows give the boundary, in order, either way round. It may bend inward, but can't cross or "
      "touch itself. Two opposite corners will do for a rectangle."
    </li>
    <li>
      "A tree up to {max_feet_beyond} feet "
      <b>"over the line"</b>
      " is the adjoining owner's. It shades and shelters yours, but isn't counted or marked."
    </li>
    <li>
      "A stem that the boundary touches is a " <b>"line tree"</b> ". It counts, but is never cut."
    </li>
    <li><b>"stream"</b> " rows trace a stream."</li>
  </ul>
}
