// What can be done with the whole recipe book: keep a copy of it, or put another in its place.
import browser
import icons { Icon }
import json
import uploads
import widgets/dialog
import widgets/menus
import widgets/toasts
import ./book { Book }
import ./cafe
import ./sample { sample_book }
import ./soundness

var is_choosing_file = false

pub view BookMenu() {
  <menus.Menu class="ghost icon" aria-label="More">
    view label() { <Icon name={icons.ellipsis}/> }
    <menus.MenuItem on.click={download()}>"Download the recipe book"</menus.MenuItem>
    <menus.MenuItem on.click={@is_choosing_file = true}>"Open a recipe book…"</menus.MenuItem>
    <menus.MenuItem on.click={offer("Start an empty menu?", Book("My café"))}>
      "Start an empty menu…"
    </menus.MenuItem>
    <menus.MenuItem on.click={offer("Go back to the sample café?", sample_book())}>
      "Go back to the sample…"
    </menus.MenuItem>
  </menus.Menu>
  if @is_choosing_file {
    <dialog.Dialog aria-label="Open a recipe book" on.close={@is_choosing_file = false}>
      <div class="stack">
        <h2>"Open a recipe book"</h2>
        <uploads.DropZone class="empty" on.files={open_first(value)}>
          <p>"Drop a file that was downloaded from this page."</p>
          <uploads.FileButton accept=".json,application/json" on.files={open_first(value)}>
            "Choose a file"
          </uploads.FileButton>
        </uploads.DropZone>
        <button class="end" on.click={@is_choosing_file = false}>"Cancel"</button>
      </div>
    </dialog.Dialog>
  }
}

fn download() {
  Files.download(File([json.encode(cafe.book)], "recipe-book.json"))
}

action open_first(files: List<File>) {
  restart if running

  file = files.first() else return
  text = await Files.read_text(file) else ""
  @is_choosing_file = false
  opened = soundness.read(text) catch fault {
    toasts.show(fault.message(), kind: :error)
    return
  }

  offer("Open this recipe book?", opened)
}

action offer(question: Text, other: Book) {
  skip if running

  detail =
    "It takes the place of the one that you have now. Download that first if you want to keep it."
  if await dialog.confirm(question, detail, accept: "Replace", is_destructive: true) {
    cafe.change(:replace(other))
  }
}
