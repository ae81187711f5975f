// Asks before the open exercise, or its log, is replaced.
import widgets/dialog
import widgets/toasts
import ../rules/exercise { Exercise }
import ../rules/replacing { Replacement }
import ../session

table question(replacement: Replacement) -> Str {
  :restart => "Start again from day 1?"
  :blank   => "Replace this exercise with a blank one?"
  :example => "Replace this exercise with the example?"
  :file(_) => "Replace this exercise with the file's?"
}

pub view ReplaceDialog(replacement: Replacement, on.close) {
  var downloaded: Exercise? = none

  // The page can't tell whether a download reached the disk, so the question stays open.
  fn save_first() {
    session.catch_up()
    session.save_to_file()
    @downloaded = session.exercise
  }

  areas = session.exercise.areas.size.with_noun("area", "areas")
  searches = session.exercise.searches.size.with_noun("search", "searches")

  <dialog.Dialog aria-labelledby="replace-title" aria-describedby="at-stake" on.close={on.close()}>
    <form>
      <h2 id="replace-title">{question(replacement)}</h2>
      <p id="at-stake">
        if replacement is :restart {
          "Its {searches} would go, and its {areas} would stay."
        } else {
          "Its {areas} and {searches} would go."
        }
      </p>
      <p class="note" role="status">
        if @downloaded == session.exercise {
          "The file has gone to your downloads. Check that it's there before you go on."
        } else {
          "Undo can take this back, but only until the page is reloaded."
        }
      </p>
      <footer>
        <button type="button" autofocus on.click={on.close()}>"Cancel"</button>
        <button type="button" on.click={save_first()}>"Save to a file first"</button>
        <button
          type="button"
          class="danger"
          on.click={if carry_out(replacement, copy session.exercise) { on.close() }}
        >
          if replacement is :restart { "Start again" } else { "Replace" }
        </button>
      </footer>
    </form>
  </dialog.Dialog>
}

// Replaces the exercise and says so, or returns false if that's refused.
pub fn carry_out(replacement: Replacement, given_up: Exercise?) -> Bool {
  before = copy session.exercise
  if not session.replace_whole(replacement, given_up) { return false }
  way_back = if session.exercise == before { "" } else { " Undo brings back the one before." }
  match replacement {
    :restart if before.searches.is_empty() =>
      toasts.show("This is day 1, and there were no searches to clear.")
    :restart => toasts.show("The searches are cleared. Undo brings them back.")
    :blank => toasts.show("This is a blank exercise.{way_back}")
    :example => toasts.show("This is the example.{way_back}")
    :file(_) => {}
  }

  true
}
