// A saved book that can't be read is kept within the owner's reach, until she dismisses its notice.
import browser
import storage
import ./cafe

// Before the book's slot saves over a text that it can't read, it copies that to a key like this.
const kept_prefix = "{cafe.book_key}.unread"

// The last text to be dismissed goes here, so that a slip of the finger destroys nothing.
const dismissed_key = "{cafe.book_key}.dismissed"

pub view UnreadNotices() {
  var texts = Set<Text>()
  live other_tabs = storage.watch(cafe.book_key, on.outside_change: @texts = unread_texts())

  task look_again {
    restart on cafe.is_unreadable

    @texts = unread_texts()
  }

  fn close(text: Text) {
    dismiss(text)
    @texts = unread_texts()
  }

  <div>
    for text in @texts {
      <div class="alert warning notice">
        <span>"The saved recipe book couldn't be read, so the sample café took its place."</span>
        <button
          class="small download"
          on.click={Files.download(File([text], "unread-recipe-book.json"))}
        >
          "Download the saved text"
        </button>
        <button class="small ghost dismiss" on.click={close(text)}>"Dismiss this notice"</button>
      </div>
    }
  </div>
}

fn unread_keys() -> List<Text> {
  kept = Storage.keys(:local).filter(key => key.starts_with(kept_prefix))
  if cafe.is_unreadable { kept + [cafe.book_key] } else { kept }
}

fn unread_texts() -> Set<Text> {
  Set.of(unread_keys().filter_map(key => Storage.get(:local, key)))
}

pub fn dismiss(text: Str) {
  for key in unread_keys() {
    if Storage.get(:local, key) == text { _ = Storage.set(:local, key, none) }
  }

  _ = Storage.set(:local, dismissed_key, text)
}
