// The form in which the forester chooses her limits.
import widgets/dialog { Dialog }
import ../rules/plot {
  BufferFeet, CanopyInches, GapFeet, Limits, MinDensity, buffer_widths, canopy_diameters, densities,
  gap_widths,
}
import ../rules/range { Range }
import ../session
import ./form_parts { ChangedElsewhere, CutsTakenBack, FormButtons, Refusal }
import ./words

pub view LimitsDialog(on.close) {
  var opened_on = session.stand.limits
  var density: MinDensity? = session.stand.limits.min_density
  var gap: GapFeet? = session.stand.limits.max_gap_feet
  var buffer: BufferFeet? = session.stand.limits.buffer_feet
  var canopy: CanopyInches? = session.stand.limits.min_canopy_inches
  live chosen = limits_from(@density, @gap, @buffer, @canopy)
  live after = @chosen.map(limits => session.stand.with_allowed_marks(limits, session.stand.marks))
  live is_stale = not session.has_limits(@opened_on)

  fn apply() {
    if session.set_limits(@opened_on, @chosen else return) == :done { on.close() }
  }

  <Dialog aria-label="Choose the limits" on.close={on.close()}>
    <h2>"Choose the limits"</h2>
    // Each field says what it takes, and the browser's own check would only cover that up.
    <form novalidate on.submit={apply()}>
      <Limit
        id="least-density"
        label="Least density, in sq ft/acre"
        range={densities}
        value={edit @density}
        is_refused={@density is none}
      >
        "The basal area to keep, over the whole plot and outside any buffers. "
        "The whole plot's was {words.density(session.unthinned.density(:whole_plot))} before thinning."
      </Limit>
      <Limit
        id="widest-gap"
        label="Widest gap, in feet"
        range={gap_widths}
        value={edit @gap}
        is_refused={@gap is none}
      >
        "The widest circle of open sky that a cut may leave between crowns."
      </Limit>
      <Limit
        id="canopy-diameter"
        label="Least canopy diameter, in inches"
        range={canopy_diameters}
        value={edit @canopy}
        is_refused={@canopy is none}
      >
        "When a tree this large is cut, no smaller one closes its gap."
      </Limit>
      <Limit
        id="stream-buffer"
        label="Stream buffer, in feet"
        range={buffer_widths}
        value={edit @buffer}
        is_refused={@buffer is none}
      >
        "No stem this close to a stream is cut."
      </Limit>
      if @is_stale {
        <ChangedElsewhere subject="the limits" pronoun="them"/>
      } else if @after is some(after) {
        <CutsTakenBack lead="These limits take back" after={after}/>
      }
      <FormButtons can_apply={not @is_stale} on.cancel={on.close()}/>
    </form>
  </Dialog>
}

// The caller ties the input to a var of the limit's own type, which refuses what's out of range.
view Limit(label: Str, range: Range, is_refused: Bool, children: view(), ...input) {
  <label>
    {label}
    <input inputmode="numeric" required .../>
    if is_refused { <Refusal kind="a whole number" range={range}/> }
    <small>children()</small>
  </label>
}

fn limits_from(
  density: MinDensity?,
  gap: GapFeet?,
  buffer: BufferFeet?,
  canopy: CanopyInches?,
) -> Limits? {
  Limits {
    min_density: try density,
    max_gap_feet: try gap,
    buffer_feet: try buffer,
    min_canopy_inches: try canopy,
  }
}
