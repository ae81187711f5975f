// Opens an exercise that was saved to a file.
import json
import uploads
import widgets/dialog
import ../rules/exercise { Exercise }

pub view FileDialog(on.open: Exercise, on.close) {
  var was_refused = false

  action open_file(file: File) {
    restart if running

    text = await Files.read_text(file)
    if json.try_decode<Exercise>(text else "") is some(opened) {
      await on.open(opened)
    } else {
      @was_refused = true
    }
  }

  <dialog.Dialog aria-labelledby="file-title" on.close={on.close()}>
    <form>
      <h2 id="file-title">"Open an exercise"</h2>
      <p class="note">"It will replace the one that's open, which Undo brings back."</p>
      <uploads.DropZone class="empty" on.files={if value.first() is some(file) { open_file(file) }}>
        <p>"Drop a saved exercise here."</p>
        <uploads.FileButton
          accept=".json"
          on.files={if value.first() is some(file) { open_file(file) }}
        >
          "Choose a file"
        </uploads.FileButton>
      </uploads.DropZone>
      if @was_refused {
        <p class="alert danger" role="alert">
          "That file isn't an exercise from this page, so nothing has changed."
        </p>
      }
      <footer><button type="button" on.click={on.close()}>"Cancel"</button></footer>
    </form>
  </dialog.Dialog>
}
