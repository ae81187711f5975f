// A calculator for search exercises. rules/ has the arithmetic and its proofs, session.stet has the
// state, and views/ has what's drawn.
import widgets/dialog
import widgets/shortcuts
import widgets/toasts
import ./session
import ./views/charts { Charts }
import ./views/comparison { Comparison }
import ./views/dialogs { OpenDialog }
import ./views/exercise_menu { ExerciseMenu }
import ./views/hero { Hero }
import ./views/method { Method }
import ./views/plan_table { PlanTable }
import ./views/resources { ResourceControls }
import ./views/search_log { SearchLog }
import ./views/teams { Teams }
import ./views/top_bar { TopBar }

// The page edits the exercise only by a `Change`, unless it replaces the whole. So no edit is left
// out of the proofs that go through every kind of `Change`.
claim never uses session.save except [session.make, session.replace_whole]

type Shortcut = undo | redo

const commands = [
  shortcuts.Command { id: Shortcut.undo, label: "Undo", keys: "mod+z" },
  shortcuts.Command { id: Shortcut.redo, label: "Redo", keys: "mod+shift+z" },
]

view Page() {
  var listener = shortcuts.Listener()

  <div
    class="page"
    on.keydown={match @listener.press(event, commands) {
      some(:undo) => session.undo_change()
      some(:redo) => session.redo_change()
      none => {}
    }}
  >
    <TopBar/>
    <main>
      <Hero/>
      <div class="panels">
        <div class="toolbar"><ResourceControls/><ExerciseMenu/></div>
        if session.is_unreadable {
          <div class="alert warning" role="alert">
            <div>
              <p>"The saved exercise couldn't be read, so this is the example."</p>
              <p class="offer">
                <button class="link" on.click={session.download_unreadable()}>"Download it"</button>
                " before you change anything, if you want to keep it."
              </p>
            </div>
          </div>
        }
        <div class="column"><PlanTable/><SearchLog/><Teams/></div>
        <div class="column"><Charts/><Comparison/><Method/></div>
      </div>
    </main>
    <OpenDialog/>
    <dialog.ConfirmDialog/>
    <toasts.ToastList/>
  </div>
}
