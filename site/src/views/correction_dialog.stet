// The form in which the forester mends a slip in one tree's tally.
import widgets/dialog { Dialog }
import ../rules/plot { Correction, Quality, Tree, crown_radii, diameters, heights }
import ../rules/range { Range }
import ../session
import ./form_parts { ChangedElsewhere, CutsTakenBack, FormButtons, Refusal }
import ./words

// `tree` is the one at `index` as it was when the form opened.
pub view CorrectionDialog(index: Int, tree: Tree, on.close) {
  var diameter = words.tenths(tree.diameter)
  var height = words.tenths(tree.height)
  var crown_radius = words.tenths(tree.crown_radius)
  var quality = tree.quality
  var is_habitat = tree.is_habitat
  live correction = correction_from(@diameter, @height, @crown_radius, @quality, @is_habitat)
  live after = @correction.map(it => session.stand.corrected(index, it))
  live is_stale = not session.has_tree(index, tree)

  fn apply() {
    if session.correct(index, tree, @correction else return) == :done { on.close() }
  }

  <Dialog aria-label="Correct {words.tree_name(tree)}" on.close={on.close()}>
    <h2>"Correct {words.tree_name(tree)}"</h2>
    <form on.submit={apply()}>
      <Measure id="diameter" label="Diameter, in inches" range={diameters} text={edit @diameter}/>
      <Measure id="height" label="Height, in feet" range={heights} text={edit @height}/>
      <Measure
        id="crown-radius"
        label="Crown radius, in feet"
        range={crown_radii}
        text={edit @crown_radius}
      />
      <label>
        "Quality"
        <select id="quality" value={edit @quality}>
          for choice in Quality.all { <option value={choice.name}>{choice.label}</option> }
        </select>
      </label>
      <label><input id="habitat" type="checkbox" checked={edit @is_habitat}/>"Habitat tree"</label>
      if @is_stale {
        <ChangedElsewhere subject="this tree" pronoun="it"/>
      } else if @after is some(after) {
        <CutsTakenBack lead="This correction takes back" after={after}/>
      }
      <FormButtons can_apply={not @is_stale and @correction is not none} on.cancel={on.close()}/>
    </form>
  </Dialog>
}

fn correction_from(
  diameter: Str,
  height: Str,
  crown_radius: Str,
  quality: Quality,
  is_habitat: Bool,
) -> Correction? {
  Correction {
    diameter: try diameters.tenths_in(diameter),
    height: try heights.tenths_in(height),
    crown_radius: try crown_radii.tenths_in(crown_radius),
    quality,
    is_habitat,
  }
}

view Measure(id: Literal, label: Str, range: Range, edit text: Text) {
  live is_wrong = range.tenths_in(@text) is none

  <label>
    {label}
    <input
      id={id}
      inputmode="decimal"
      autocomplete="off"
      aria-invalid={@is_wrong}
      value={edit @text}
    />
    if @is_wrong { <Refusal kind="a number" range={range}/> }
  </label>
}
