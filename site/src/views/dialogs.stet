// Which dialog is open. Several parts of the page can open one.
import ../rules/area { Letter }
import ../rules/beliefs { Search }
import ../rules/replacing { Replacement }
import ../session
import ./area_dialog { AreaDialog }
import ./correction_dialog { CorrectionDialog }
import ./estimates_dialog { EstimatesDialog }
import ./file_dialog { FileDialog }
import ./replace_dialog { ReplaceDialog }
import ./search_dialog { SearchDialog }

pub type Kind =
  | search(Letter)
  | correct(Letter, at: Size, seen: List<Search>)
  | change_area(Letter)
  | new_area
  | estimates
  | open_file
  | replace(Replacement)

var current: Kind? = none

pub fn open(kind: Kind) { @current = kind }

fn close() { @current = none }

// This goes ahead at once if there's nothing to lose.
pub fn ask_to_replace(replacement: Replacement) {
  session.catch_up()
  if replacing.has_to_ask(session.exercise, replacement) {
    open(:replace(replacement))
  } else if replace_dialog.carry_out(replacement, none) {
    close()
  }
}

// Another tab can remove the area that a dialog is about.
live has_lost_its_area = match @current {
  some(:search(letter)) | some(:correct(letter, _, _)) | some(:change_area(letter)) =>
    session.exercise.position(letter) is none
  else => false
}

task close_if_area_goes {
  run while @has_lost_its_area

  close()
}

pub view OpenDialog() {
  kind = @current else return

  match kind {
    :search(letter) => <SearchDialog letter={letter} on.close={close()}/>
    :correct(_, at, seen) => <CorrectionDialog at={at} seen={seen} on.close={close()}/>
    :change_area(letter) => {
      assignment = session.plan.assignment_for(letter) else return
      <AreaDialog place={assignment.area} on.close={close()}/>
    }
    :new_area => <AreaDialog place={none} on.close={close()}/>
    :open_file => <FileDialog on.open={ask_to_replace(:file(value))} on.close={close()}/>
    :replace(replacement) => <ReplaceDialog replacement={replacement} on.close={close()}/>
    :estimates => <EstimatesDialog on.close={close()}/>
  }
}
