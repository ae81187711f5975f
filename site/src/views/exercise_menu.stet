// Undo and redo, and what can be done with the exercise as a whole.
import browser
import icons { Icon }
import json
import widgets/floating
import widgets/menus
import widgets/toasts
import ../rules/example
import ../rules/exercise { Exercise }
import ../session
import ./dialogs

// In a low window the menu opens upward, and has to stop short of the outside chance.
const clear_of_top_bar = floating.Placement { window_padding: 64 }

pub view ExerciseMenu() {
  <div class="tools">
    <button class="ghost" disabled={not session.can_undo} on.click={session.undo_change()}>
      <Icon name={icons.undo_2}/>
      "Undo"
    </button>
    <button class="ghost" disabled={not session.can_redo} on.click={session.redo_change()}>
      <Icon name={icons.redo_2}/>
      "Redo"
    </button>
    <menus.Menu placement={clear_of_top_bar}>
      view label() { "Exercise" <Icon name={icons.chevron_down}/> }
      <menus.MenuItem on.click={restart()}>"Start again from day 1"</menus.MenuItem>
      <menus.MenuItem on.click={replace_with(Exercise.blank(), "This is a blank exercise.")}>
        "New, with no areas"
      </menus.MenuItem>
      <menus.MenuItem on.click={replace_with(example.lost_walker(), "This is the example.")}>
        "Load the example"
      </menus.MenuItem>
      <hr/>
      <menus.MenuItem on.click={download()}>"Save to a file"</menus.MenuItem>
      <menus.MenuItem on.click={dialogs.open(:open_file)}>"Open a file…"</menus.MenuItem>
      <menus.MenuItem on.click={Window.print()}>"Print"</menus.MenuItem>
    </menus.Menu>
  </div>
}

fn restart() {
  if session.exercise.searches.is_empty() {
    toasts.show("This is day 1, and there were no searches to clear.")
  } else {
    toasts.show("The searches are cleared. Undo brings them back.")
  }

  session.restart()
}

fn replace_with(other: Exercise, notice: Str) {
  way_back = if other == session.exercise { "" } else { " Undo brings back the one before." }
  session.open(other)
  toasts.show("{notice}{way_back}")
}

fn download() {
  Files.download(File([json.encode(session.exercise)], "search-exercise.json"))
}
