// Which dialog is open. Several parts of the page can open one.
import widgets/toasts
import ../rules/area { Identity }
import ../rules/picked_line { PickedLine }
import ../rules/replacing { Replacement }
import ../session
import ./area_dialog { AreaDialog }
import ./correction_dialog { CorrectionDialog }
import ./estimates_dialog { EstimatesDialog }
import ./file_dialog { FileDialog }
import ./replace_dialog { ReplaceDialog }
import ./search_dialog { SearchDialog }

pub type Kind =
  | search(Identity)
  | correct(Identity, PickedLine)
  | change_area(Identity)
  | new_area
  | estimates
  | open_file
  | replace(Replacement)

var current: Kind? = none

pub fn open(kind: Kind) { @current = kind }

fn close() { @current = none }

// This goes ahead at once if there's nothing to lose.
pub fn ask_to_replace(replacement: Replacement) {
  session.catch_up()
  if replacing.has_to_ask(session.exercise, replacement) {
    open(:replace(replacement))
  } else if replace_dialog.carry_out(replacement, none) {
    close()
  }
}

// Another tab can remove the area that a dialog is about, or give its letter to another.
live lost_area = match @current {
  some(:search(which)) | some(:correct(which, _)) | some(:change_area(which))
    if not session.exercise.has_area(which) => some(which.name)
  else => none
}

task close_if_area_goes {
  run while @lost_area is not none

  name = copy @lost_area else return
  close()
  toasts.show("Another tab has removed or renamed {name}, so its dialog was closed.")
}

pub view OpenDialog() {
  kind = @current else return

  if @lost_area is not none { return }

  match kind {
    :search(which) => <SearchDialog which={which} on.close={close()}/>
    :correct(which, line) => <CorrectionDialog which={which} line={line} on.close={close()}/>
    :change_area(which) => {
      assignment = session.plan.assignment_for(which.letter) else return
      <AreaDialog area={assignment.area} on.close={close()}/>
    }
    :new_area => <AreaDialog area={none} on.close={close()}/>
    :open_file => <FileDialog on.open={ask_to_replace(:file(value))} on.close={close()}/>
    :replace(replacement) => <ReplaceDialog replacement={replacement} on.close={close()}/>
    :estimates => <EstimatesDialog on.close={close()}/>
  }
}
