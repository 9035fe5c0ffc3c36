// The figures that change with each verdict.
import ../rules/forecast { light_on_good_trees }
import ../rules/stand { Zone }
import ../session
import ./words

pub view Scoreboard() {
  live cover = session.stand.buffer_cover()

  <dl class="scoreboard panel" class.buffered={@cover != :nothing}>
    <div id="density">
      <dt class="eyebrow">
        if @cover == :nothing { "Density left" } else { "Whole-plot density" }
      </dt>
      <Density zone={:whole_plot}/>
    </div>
    if @cover != :nothing {
      <div id="density-outside">
        <dt class="eyebrow">"Outside the buffers"</dt>
        if @cover == :some_of_it {
          <Density zone={:outside_buffers}/>
        } else {
          <dd>"The buffers cover the whole plot, so there's no ground to thin."</dd>
        }
      </div>
    }
    <Light/>
    <Exposure/>
    <Harvest/>
  </dl>
}

view Density(zone: Zone) {
  live now = session.stand.density(zone)
  live before = session.unthinned.density(zone)
  live least = session.stand.limits.min_density
  live full = F64(max(max(@before, @least * 1000), 1))

  <dd><b>{words.density(@now)}</b> " sq ft/acre"</dd>
  <dd>
    <span class="gauge" aria-hidden="true">
      <span style.width="{100.0 * F64(@now) / @full}%"></span>
      <i style.left="{100_000.0 * F64(@least) / @full}%"></i>
    </span>
    "From {words.density(@before)}. The limit is {@least}."
  </dd>
}

view Light() {
  // Both averages are over the same trees, so that favoring one doesn't seem to change the light.
  live now = light_on_good_trees(session.stand, session.conditions)
  live before = light_on_good_trees(session.stand, session.conditions_before)

  <div id="light">
    <dt class="eyebrow">"Light on good trees"</dt>
    if @now is some(now) and @before is some(before) {
      <dd><b>"{now}%"</b> " on average"</dd>
      <dd>"{before}% before thinning"</dd>
    } else {
      <dd><b>"–"</b></dd>
      <dd>"No good tree is standing."</dd>
    }
  </div>
}

view Exposure() {
  live now = session.conditions.count(it => it.is_at_risk)

  <div id="exposure">
    <dt class="eyebrow">"High wind risk"</dt>
    <dd>
      <b>"{@now}"</b> if @now == 1 { " tree" } else { " trees" }
    </dd>
    <dd>"{session.conditions_before.count(it => it.is_at_risk)} before thinning"</dd>
  </div>
}

view Harvest() {
  <div id="harvest">
    <dt class="eyebrow">"Harvest"</dt>
    <dd><b>{session.tally.board_feet.with_commas()}</b> " bd ft"</dd>
    <dd>"and {session.tally.cords} cords, from {session.tally.trees_cut.with_noun("tree")}"</dd>
  </div>
}
