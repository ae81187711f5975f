// Undo and redo, and what can be done with the exercise as a whole.
import browser
import icons { Icon }
import widgets/floating
import widgets/menus
import ../session
import ./dialogs

// In a low window the menu opens upward, and has to stop short of the outside chance.
const clear_of_top_bar = floating.Placement { window_padding: 64 }

pub view ExerciseMenu() {
  <div class="tools">
    <button class="ghost" disabled={not session.can_undo} on.click={session.undo_change()}>
      <Icon name={icons.undo_2}/>
      "Undo"
    </button>
    <button class="ghost" disabled={not session.can_redo} on.click={session.redo_change()}>
      <Icon name={icons.redo_2}/>
      "Redo"
    </button>
    <menus.Menu placement={clear_of_top_bar}>
      view label() { "Exercise" <Icon name={icons.chevron_down}/> }
      <menus.MenuItem on.click={dialogs.ask_to_replace(:restart)}>
        "Start again from day 1"
      </menus.MenuItem>
      <menus.MenuItem on.click={dialogs.ask_to_replace(:blank)}>
        "New, with no areas"
      </menus.MenuItem>
      <menus.MenuItem on.click={dialogs.ask_to_replace(:example)}>
        "Load the example"
      </menus.MenuItem>
      <hr/>
      <menus.MenuItem on.click={session.save_to_file()}>"Save to a file"</menus.MenuItem>
      <menus.MenuItem on.click={dialogs.open(:open_file)}>"Open a file…"</menus.MenuItem>
      <menus.MenuItem on.click={Window.print()}>"Print"</menus.MenuItem>
    </menus.Menu>
  </div>
}
