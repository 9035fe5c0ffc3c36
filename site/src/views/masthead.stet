// The bar across the top of the page.
import icons { Icon }
import ../session
import ./limits_dialog { LimitsDialog }
import ./plot_dialog { PlotDialog }
import ./words

pub view Masthead(children: view()) {
  var is_choosing_limits = false
  var is_loading = false
  live plot = session.stand.plot

  <header class="masthead screen-only">
    <Icon name={icons.trees}/>
    <hgroup>
      <h1>"Cut or Leave This Tree"</h1>
      <p>"{@plot.name} · {words.acres(@plot)} · {session.tally.trees_before.with_noun("tree")}"</p>
    </hgroup>
    children()
    <div class="row">
      <button
        class="ghost icon"
        aria-label="Undo"
        data-tip="Undo"
        disabled={not session.can_undo}
        on.click={session.undo()}
      >
        <Icon name={icons.undo_2}/>
      </button>
      <button
        class="ghost icon"
        aria-label="Redo"
        data-tip="Redo"
        disabled={not session.can_redo}
        on.click={session.redo()}
      >
        <Icon name={icons.redo_2}/>
      </button>
      <button on.click={@is_choosing_limits = true}>
        <Icon name={icons.sliders_horizontal}/>"Limits"
      </button>
      <button on.click={@is_loading = true}><Icon name={icons.folder_open}/>"Load a plot"</button>
    </div>
  </header>
  if @is_loading { <PlotDialog on.close={@is_loading = false}/> }
  if @is_choosing_limits { <LimitsDialog on.close={@is_choosing_limits = false}/> }
}
