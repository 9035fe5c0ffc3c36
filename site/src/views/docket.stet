// The tree that's up for a verdict, and the buttons that give one.
import icons { Icon }
import ../rules/forecast { cuts_that_made_room }
import ../rules/plot { Tree }
import ../rules/stand { Mark, Obstacle }
import ../rules/timber { volume_of }
import ../session
import ./correction_dialog { CorrectionDialog }
import ./neighbors { Forecast }
import ./side_view { SideView }
import ./words

pub view Docket(on.finish) {
  // The form keeps to the tree that it opened on, even if another tab's save brings up the next.
  var correcting: (Int, Tree)? = none

  <section id="docket" class="docket panel" aria-label="Verdict" tabindex="-1">
    if session.current is some(index) and session.stand.plot.trees.get(index) is some(tree) {
      <Heading index={index} tree={tree} on.correct={@correcting = (index, tree)}/>
      <SideView index={index} tree={tree}/>
      <Verdicts index={index}/>
      if not session.stand.is_cut(index) and not session.stand.is_over_line(index) {
        <Forecast index={index}/>
      }
    } else {
      <Finished on.finish={on.finish()}/>
    }
  </section>
  if @correcting is some((index, tree)) {
    <CorrectionDialog index={index} tree={tree} on.close={@correcting = none}/>
  }
}

view Heading(index: Int, tree: Tree, on.correct) {
  <header aria-live="polite" aria-atomic="true">
    <p class="eyebrow">
      if session.picked is none {
        <span>"Next of {session.queue.ready.size} in the queue"</span>
      } else {
        <span>"Your pick"</span>
        <button class="link" on.click={session.pick(none)}>"Back to the queue"</button>
      }
    </p>
    <div class="name">
      <h2>{words.tree_name(tree)}</h2>
      <button class="small" on.click={on.correct()}><Icon name={icons.pencil}/>"Correct"</button>
    </div>
    <p class="facts">
      "{tree.quality.label} stem · {words.tenths(tree.diameter)} in · {words.feet(tree.height)} tall"
      if not session.stand.is_over_line(index) { " · {words.volume(volume_of(tree))}" }
    </p>
    <p class="reason"><Reason index={index}/></p>
    <RoomMade index={index}/>
  </header>
}

view Reason(index: Int) {
  if session.crowded is some(other) and session.stand.plot.trees.get(other) is some(neighbor) {
    kind = if session.stand.marks.get(other) == Mark.favored { "favored" } else { "good" }
    "It crowds " <b>{words.tree_name(neighbor)}</b>
    ", a {kind} {words.tenths(neighbor.diameter)}-inch tree."
  } else if session.stand.is_cut(index) {
    "It's marked for cutting, so it competes with no one."
  } else {
    "No better tree is waiting for its room."
  }
}

view RoomMade(index: Int) {
  live cuts = cuts_that_made_room(session.stand, index)

  if not @cuts.is_empty() {
    <p class="room-made">"Cutting {words.tags(@cuts)} has given it room."</p>
  }
}

view Verdicts(index: Int) {
  live obstacle = session.stand.obstacle(index)
  live given: Mark? = session.stand.marks.get(index)
  live is_over_line = session.stand.is_over_line(index)

  <div class="verdicts">
    <Verdict mark={:cut} given={@given} disabled={@obstacle is not none}>
      <Icon name={icons.axe}/>"Cut"<kbd aria-hidden="true">"C"</kbd>
    </Verdict>
    <Verdict mark={:leave} given={@given} disabled={@is_over_line}>
      <Icon name={icons.tree_deciduous}/>"Leave"<kbd aria-hidden="true">"L"</kbd>
    </Verdict>
    <Verdict mark={:favored} given={@given} disabled={@is_over_line}>
      <Icon name={icons.star}/>"Favor"<kbd aria-hidden="true">"F"</kbd>
    </Verdict>
  </div>
  if @obstacle is some(obstacle) { <p class="alert warning">{refusal(obstacle)}</p> }
  if @given is some(given) {
    <p class="given">
      "Marked: {given.label}. "
      <button class="link" on.click={session.give(none)}>"Clear the mark"</button>
    </p>
  }
}

view Verdict(mark: Mark, given: Mark?, disabled: Bool = false, children: view()) {
  <button
    class="verdict-{mark.name}"
    disabled={disabled or given == mark}
    on.click={if not is_repeat(event) { session.give(mark) }}
  >
    children()
  </button>
}

// The rest of a double or triple click would judge the next trees before she has seen them.
fn is_repeat(click: PointerEvent) -> Bool { click.click_count > 1 }

fn refusal(obstacle: Obstacle) -> Text {
  limits = session.stand.limits
  too_thin = "Cutting it would leave less than {limits.min_density} sq ft to the acre"
  match obstacle {
    :over_line =>
      "It's over the line, so it's the adjoining owner's, and can't be cut, left or favored."
    :on_line => "This is a line tree, which belongs to both owners, so it can't be cut."
    :habitat => "This is a habitat tree, so it can't be cut."
    :buffer => "It's within {limits.buffer_feet} ft of a stream, so it can't be cut."
    :density if session.stand.buffer_cover() == :nothing => "{too_thin}."
    :density => "{too_thin} over the whole plot."
    :density_outside => "{too_thin} outside the buffers."
    :gap => "Cutting it would open a gap more than {limits.max_gap_feet} ft across."
  }
}

table held_for(obstacle: Obstacle) -> Str {
  :over_line       => "over the line"
  :on_line         => "on the line, and shared with the adjoining owner"
  :habitat         => "kept for habitat"
  :buffer          => "in a stream buffer"
  :density         => "needed to keep the density"
  :density_outside => "needed to keep the density outside the buffers"
  :gap             => "needed to keep a gap closed"
}

view Finished(on.finish) {
  live held = session.queue.held

  <div class="finished">
    <Icon name={icons.sun}/>
    <h2>"Nothing more to suggest"</h2>
    if @held.is_empty() {
      <p>"No unmarked tree is crowding a better one."</p>
    } else {
      <p>"The unmarked trees that still crowd a good neighbor have to stay:"</p>
      <ul>
        for obstacle in Obstacle.all {
          count = @held.count(it => it == obstacle)
          if count > 0 { <li><b>"{count}"</b>" {held_for(obstacle)}"</li> }
        }
      </ul>
    }
    if session.stand.footings.has(:over_line) { <p>"That leaves out the trees over the line."</p> }
    <button class="primary" on.click={on.finish()}>"See the owner's report"</button>
    <p class="muted">"You can still pick a tree on the plan, to favor it or change its mark."</p>
  </div>
}
