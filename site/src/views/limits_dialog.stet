// The form in which the forester chooses her limits.
import widgets/dialog { Dialog }
import ../rules/plot {
  BufferFeet, CanopyInches, GapFeet, Limits, MinDensity, buffer_widths, canopy_diameters, densities,
  gap_widths,
}
import ../rules/range { Range }
import ../rules/work { cuts_taken_back }
import ../session
import ./words

pub view LimitsDialog(on.close) {
  var opened_on = session.stand.limits
  var density: MinDensity? = session.stand.limits.min_density
  var gap: GapFeet? = session.stand.limits.max_gap_feet
  var buffer: BufferFeet? = session.stand.limits.buffer_feet
  var canopy: CanopyInches? = session.stand.limits.min_canopy_inches
  live chosen = limits_from(@density, @gap, @buffer, @canopy)
  live is_stale = session.stand.limits != @opened_on

  fn apply() {
    if session.set_limits(@opened_on, @chosen else return) { on.close() }
  }

  <Dialog aria-label="Choose the limits" on.close={on.close()}>
    <h2>"Choose the limits"</h2>
    // Each field says what it takes, and the browser's own check would only cover that up.
    <form novalidate on.submit={apply()}>
      <label>
        "Least density, in sq ft/acre"
        <input id="least-density" inputmode="numeric" required value={edit @density}/>
        if @density is none { <Refusal range={densities}/> }
        <small>
          "The basal area to keep, over the whole plot and outside any buffers. "
          "The whole plot's was {words.density(session.unthinned.density(:whole_plot))} before thinning."
        </small>
      </label>
      <label>
        "Widest gap, in feet"
        <input id="widest-gap" inputmode="numeric" required value={edit @gap}/>
        if @gap is none { <Refusal range={gap_widths}/> }
        <small>"The widest circle of open sky that a cut may leave between crowns."</small>
      </label>
      <label>
        "Least canopy diameter, in inches"
        <input id="canopy-diameter" inputmode="numeric" required value={edit @canopy}/>
        if @canopy is none { <Refusal range={canopy_diameters}/> }
        <small>"When a tree this large is cut, no smaller one closes its gap."</small>
      </label>
      <label>
        "Stream buffer, in feet"
        <input id="stream-buffer" inputmode="numeric" required value={edit @buffer}/>
        if @buffer is none { <Refusal range={buffer_widths}/> }
        <small>"No stem this close to a stream is cut."</small>
      </label>
      if @is_stale {
        <p class="alert warning" role="alert">
          "Another tab has changed the limits. Cancel, and look at them again."
        </p>
      } else if @chosen is some(limits) {
        <CutsTakenBack limits={limits}/>
      }
      <footer>
        <button type="button" on.click={on.close()}>"Cancel"</button>
        <button class="primary" disabled={@is_stale}>"Apply"</button>
      </footer>
    </form>
  </Dialog>
}

view Refusal(range: Range) {
  <small class="danger" role="alert">"Enter a whole number {range.in_words()}."</small>
}

fn limits_from(
  density: MinDensity?,
  gap: GapFeet?,
  buffer: BufferFeet?,
  canopy: CanopyInches?,
) -> Limits? {
  Limits {
    min_density: try density,
    max_gap_feet: try gap,
    buffer_feet: try buffer,
    min_canopy_inches: try canopy,
  }
}

view CutsTakenBack(limits: Limits) {
  live after = session.stand.remarked(limits, session.stand.marks)
  live trees = cuts_taken_back(@after.plot.trees, session.stand.marks, @after.marks)

  if not @trees.is_empty() {
    <p class="alert warning" role="status">
      "These limits take back {@trees.size.with_noun("cut")}: {words.tags(@trees)}."
    </p>
  }
}
