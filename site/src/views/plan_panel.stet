// The plan with its controls and its key.
import text_search
import extra/zoomable { Zoom, Zoomable }
import widgets/combobox { Combobox }
import ../rules/exposure { WindRisk }
import ../rules/plot { Quality, Tree }
import ../rules/stand { Mark }
import ../session
import ./colors { Lens, LightBand, SpeciesName }
import ./plan { Paint, Plan, frame_around }
import ./words

pub view PlanPanel() {
  var lens = Lens.species
  var zoom = Zoom.new()

  // A plan that's zoomed in goes to each tree as it comes up.
  task follow_current_tree {
    restart on session.current

    index = session.current else return
    (x, y) = frame_around(session.stand.plot).share_at(session.stand.plot.trees[index].position)
    edge = 0.5 / @zoom.scale
    @zoom = Zoom.new(@zoom.scale, x.clamp(edge, 1.0 - edge), y.clamp(edge, 1.0 - edge))
  }

  <section class="plan-panel panel" aria-label="Plan">
    <div class="controls">
      <div class="segmented" role="group" aria-label="Color the crowns by">
        for choice in Lens.all {
          <button aria-pressed={choice == @lens} on.click={@lens = choice}>{choice.label}</button>
        }
      </div>
      <TreeFinder/>
    </div>
    <div class="frame">
      <Zoomable label="Zoomable plan" fills={true} zoom={edit @zoom}>
        <Plan lens={@lens} is_live={true}/>
      </Zoomable>
    </div>
    <PlanKey lens={@lens} is_live={true}/>
  </section>
}

// The tree whose tag is just what was typed comes first.
fn matches(trees: [Tree], typed: Str) -> List<Int> {
  var found = List
    .filled_by(trees.size, index => Int(index))
    .filter(index => text_search.contains(words.tree_name(trees[index]), typed))
    .sorted_by(index => not trees[index].tag.equals_no_case_ascii(typed))
  found.truncate(30)
  found
}

view TreeFinder() {
  var typed = ""

  // The focus leaves the field, so that the next key can be a verdict.
  fn pick(index: Int) {
    @typed = ""
    session.pick(index)
    Window.focus("docket")
  }

  <div class="finder">
    <Combobox
      aria-label="Find a tree"
      placeholder="Find a tree"
      mode={:auto_highlight}
      no_options="No tree has that tag or species."
      text={@typed}
      options={matches(session.stand.plot.trees, @typed.trim())}
      on.input={@typed = value}
      on.pick={pick(value)}
    >
      view row(index) {
        if session.stand.plot.trees.get(index) is some(tree) { {words.tree_name(tree)} }
      }
    </Combobox>
  </div>
}

pub view PlanKey(lens: Lens, is_live: Bool = false) {
  <div class="key">
    <ul class="colors" aria-label="Colors"><Colors lens={lens}/></ul>
    <ul aria-label="Signs">
      for mark in Mark.all {
        <li>
          <svg viewBox="-10 -10 20 20" aria-hidden="true"><Paint mark={mark}/></svg>{mark.label}
        </li>
      }
      <li>
        <svg viewBox="-10 -10 20 20" aria-hidden="true"><Paint mark={none} is_habitat={true}/></svg>
        "Habitat"
      </li>
      if not session.stand.plot.is_estimated { <li><i class="swatch boundary"></i>"Boundary"</li> }
      if session.stand.footings.has(:on_line) {
        <li>
          <svg viewBox="-12 -12 24 24" aria-hidden="true">
            <Paint mark={none} footing={:on_line}/>
          </svg>
          "Line tree"
        </li>
      }
      if session.stand.footings.has(:over_line) {
        <li>
          <i class="swatch over-line"></i>
          <svg viewBox="-10 -12 20 20" aria-hidden="true">
            <Paint mark={none} footing={:over_line}/>
          </svg>
          "Over the line"
        </li>
      }
      <li><i class="swatch buffer"></i>"Stream buffer"</li>
      if is_live { <li><i class="swatch gap"></i>"Gap if it's cut"</li> }
    </ul>
  </div>
}

view Colors(lens: Lens) {
  match lens {
    :species => for species in session.species { <li><SpeciesName species={species}/></li> }
    :quality => for it in Quality.all {
      <li><i class="swatch quality-{Int(it)}"></i>{it.label}</li>
    }
    :light => for it in LightBand.all { <li><i class="swatch light-{Int(it)}"></i>{it.label}</li> }
    :wind => for it in WindRisk.all { <li><i class="swatch wind-{Int(it)}"></i>{it.label}</li> }
  }
}
