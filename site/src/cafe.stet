// The state that every screen shares.
import storage
import widgets/toasts
import ./edits { Edit }
import ./sample { sample_book }
import ./soundness

live saved = storage.slot("book", sample_book(), from_text: soundness.try_read)

pub live book = @saved.value
pub live is_unreadable = @saved.is_unreadable
pub live menu = @book.whole_menu()
pub live terms = @book.today()

// Returns false, and tells the owner why, if the change is refused.
pub fn change(wanted: Edit) -> ignorable Bool {
  @saved.change(it => edits.apply(edit it, wanted)) catch fault {
    toasts.show(fault.message(), kind: :warning)
    return false
  }

  true
}
