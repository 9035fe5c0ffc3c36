// The form in which the forester mends a slip in one tree's tally.
import widgets/dialog { Dialog }
import ../rules/plot { Correction, Quality, Tree, crown_radii, diameters, heights }
import ../rules/range { Range }
import ../rules/work { cuts_taken_back }
import ../session
import ./words

// `tree` is the one at `index` as it was when the form opened.
pub view CorrectionDialog(index: Int, tree: Tree, on.close) {
  var diameter = words.tenths(tree.diameter)
  var height = words.tenths(tree.height)
  var crown_radius = words.tenths(tree.crown_radius)
  var quality = tree.quality
  var is_habitat = tree.is_habitat
  live correction = correction_from(@diameter, @height, @crown_radius, @quality, @is_habitat)
  live is_stale = not session.has_tree(index, tree)

  fn apply() {
    if session.correct(index, tree, @correction else return) { on.close() }
  }

  <Dialog aria-label="Correct {words.tree_name(tree)}" on.close={on.close()}>
    <h2>"Correct {words.tree_name(tree)}"</h2>
    <form on.submit={apply()}>
      <Measure id="diameter" label="Diameter, in inches" range={diameters} text={edit @diameter}/>
      <Measure id="height" label="Height, in feet" range={heights} text={edit @height}/>
      <Measure
        id="crown-radius"
        label="Crown radius, in feet"
        range={crown_radii}
        text={edit @crown_radius}
      />
      <label>
        "Quality"
        <select id="quality" value={edit @quality}>
          for choice in Quality.all { <option value={choice.name}>{choice.label}</option> }
        </select>
      </label>
      <label><input id="habitat" type="checkbox" checked={edit @is_habitat}/>"Habitat tree"</label>
      if @is_stale {
        <p class="alert warning" role="alert">
          "Another tab has changed this tree. Cancel, and look at it again."
        </p>
      } else if @correction is some(correction) {
        <CutsTakenBack index={index} correction={correction}/>
      }
      <footer>
        <button type="button" on.click={on.close()}>"Cancel"</button>
        <button class="primary" disabled={@is_stale or @correction is none}>"Apply"</button>
      </footer>
    </form>
  </Dialog>
}

fn correction_from(
  diameter: Str,
  height: Str,
  crown_radius: Str,
  quality: Quality,
  is_habitat: Bool,
) -> Correction? {
  Correction {
    diameter: try diameters.tenths_in(diameter),
    height: try heights.tenths_in(height),
    crown_radius: try crown_radii.tenths_in(crown_radius),
    quality,
    is_habitat,
  }
}

view Measure(id: Literal, label: Str, range: Range, edit text: Text) {
  live is_wrong = range.tenths_in(@text) is none

  <label>
    {label}
    <input
      id={id}
      inputmode="decimal"
      autocomplete="off"
      aria-invalid={@is_wrong}
      value={edit @text}
    />
    if @is_wrong {
      <small class="danger" role="alert">"Enter a number {range.in_words()}."</small>
    }
  </label>
}

view CutsTakenBack(index: Int, correction: Correction) {
  live after = session.stand.corrected(index, correction)
  live trees = cuts_taken_back(@after.plot.trees, session.stand.marks, @after.marks)

  if not @trees.is_empty() {
    <p class="alert warning" role="status">
      "This correction takes back {@trees.size.with_noun("cut")}: {words.tags(@trees)}."
    </p>
  }
}
