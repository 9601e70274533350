import icons { Icon }
import widgets/shortcuts { Command }
import widgets/tabs
import widgets/tooltips
import ./beam_list { BeamList }
import ./bench { Bench }
import ./draft
import ./help { Help }
import ./judgment { Judgment }
import ./outcome { Outcome }
import ./plan_tabs { PlanTabs }
import ./plans
import ./raising
import ./scene { Scene }
import ./sketch_list { SketchList }
import ./trial { Trial }
import ./verdict
import ./yard

// No handler can go around a Judgment, by judging a frame or saving a result in another way. A
// Trial judges too, but it can't be recorded.
claim never uses verdict.judge except [Judgment.of, Trial.of]
claim never uses Storage.set except [yard.choose, yard.save, yard.record]

type Shortcut = rub_out | undo | redo

const commands: List<Command<Shortcut>> = [
  Command { id: :rub_out, label: "Rub out the line", keys: "escape" },
  Command { id: :undo, label: "Undo", keys: "mod+z" },
  Command { id: :redo, label: "Redo", keys: "mod+shift+z" },
]

var listener = shortcuts.Listener()
var shows_help = false

fn press(event: KeyEvent) {
  // A frame mustn't change under its verdict.
  if not raising.is_building { return }
  shortcut = @listener.press(event, commands) else return
  match shortcut {
    :rub_out => draft.rub_out()
    :undo => yard.undo()
    :redo => yard.redo()
  }
}

view Page() {
  <div class="page light" on.keydown={press(event)}>
    <header>
      <h1>"Raise a Barn of Words"</h1>
      <button class="ghost help" on.click={@shows_help = true}>
        <Icon name={icons.book_open}/>"How to play"
      </button>
      <PlanTabs/>
    </header>
    <tabs.Panel id="plans">
      <main>
        <Scene/>
        <Sidebar/>
      </main>
    </tabs.Panel>
    <tooltips.Tooltips/>
    if @shows_help {
      <Help on.close={@shows_help = false}><shortcuts.Sheet commands={commands}/></Help>
    }
  </div>
}

view Sidebar() {
  <aside class.spelling={draft.line is not none}>
    <hgroup>
      <h2>"The {yard.plan.title}"</h2>
      if raising.is_building { <p>{plans.advice_for(yard.plan)}</p> }
    </hgroup>
    if raising.is_building {
      <Bench/>
      <SketchList/>
      <BeamList/>
    }
    <Outcome/>
  </aside>
}
