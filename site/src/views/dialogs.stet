// Which dialog is open. Several parts of the page can open one.
import ../rules/area { Letter }
import ./search_dialog { SearchDialog }

pub type Kind = search(Letter)

var current: Kind? = none

pub fn open(kind: Kind) { @current = kind }

pub fn close() { @current = none }

pub view OpenDialog() {
  kind = @current else return

  match kind {
    :search(letter) => <SearchDialog letter={letter} on.close={close()}/>
  }
}
