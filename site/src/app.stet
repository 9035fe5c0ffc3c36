import icons { Icon }
import ./session
import ./views/docket { Docket }
import ./views/plan { Plan }
import ./views/scoreboard { Scoreboard }
import ./views/words

view Page() {
  <div class="app">
    <Masthead/>
    <main class="marking">
      <Docket/>
      <Plan/>
      <Scoreboard/>
    </main>
  </div>
}

view Masthead() {
  live plot = session.stand.plot

  <header class="masthead">
    <Icon name={icons.trees}/>
    <hgroup>
      <h1>"Cut or Leave This Tree"</h1>
      <p>"{@plot.name} · {words.acres(@plot.bounds)} · {@plot.trees.size.with_noun("tree")}"</p>
    </hgroup>
  </header>
}
