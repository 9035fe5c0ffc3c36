import widgets/shortcuts { Command, Listener }
import widgets/tabs { Panel, Tabs }
import widgets/tooltips { Tooltips }
import ./rules/stand { Mark }
import ./session
import ./views/docket { Docket }
import ./views/masthead { Masthead }
import ./views/plan_panel { PlanPanel }
import ./views/report { Report }
import ./views/scoreboard { Scoreboard }
import ./views/storage_warnings { StorageWarnings }

table Screen | label: Str {
  marking    | "Marking"
  report     | "Owner's report"
}

type Action = give(Mark) | undo | redo

live commands = [
  Command { id: Action.give(:cut), label: "Cut", keys: "c" },
  Command { id: Action.give(:leave), label: "Leave", keys: "l" },
  Command { id: Action.give(:favored), label: "Favor", keys: "f" },
  Command { id: Action.undo, label: "Undo", keys: "mod+z" },
  Command { id: Action.redo, label: "Redo", keys: "mod+shift+z" },
]

view Page() {
  var screen = Screen.marking
  var listener = Listener()

  fn press(event: KeyEvent) {
    match @listener.press(event, @commands) else return {
      // A key that's held down would run through the queue unseen.
      :give(mark) => if @screen == :marking and not event.repeat { session.give(mark) }
      :undo => session.undo()
      :redo => session.redo()
    }
  }

  <div class="app" on.keydown={press(event)}>
    <Masthead>
      <Tabs
        id="screens"
        aria-label="Screens"
        items={Screen.all}
        selected={@screen}
        on.select={@screen = value}
      >
        view label(tab) { {tab.label} }
      </Tabs>
    </Masthead>
    <StorageWarnings/>
    <main>
      <Panel id="screens" class="screen">
        if @screen == :report {
          <Report/>
        } else {
          <div class="marking">
            <Docket on.finish={@screen = :report}/>
            <PlanPanel/>
            <Scoreboard/>
          </div>
        }
      </Panel>
    </main>
    <Tooltips/>
  </div>
}
