// The state that every screen shares.
import storage
import extra/undo { History }
import widgets/toasts
import ./book { Book }
import ./edits { Edit }
import ./numbering { numbered }
import ./sample { sample_book }
import ./soundness

pub const book_key = "book"

var history = History<Book>.new(max_steps: 200)

// Undoing past another tab's change would erase it. A tab that was frozen may not have heard of
// that change, so each function below reads the book again before it uses the history.
live saved = storage.slot(
  book_key,
  sample_book(),
  from_text: soundness.try_read,
  on.outside_change: @history.clear(),
)

pub live book = @saved.value
pub live is_unreadable = @saved.is_unreadable
pub live menu = numbered(@book.whole_menu())
pub live terms = @book.today()
pub live can_undo = @history.can_undo()
pub live can_redo = @history.can_redo()

// Returns false, and tells the owner why, if the change is refused.
pub fn change(wanted: Edit) -> ignorable Bool {
  @saved.read_again()
  before = copy @book
  @saved.change(it => edits.apply(edit it, wanted)) catch fault {
    toasts.show(fault.message(), kind: :warning)
    return false
  }

  if @book != before { @history.record(before) }
  true
}

pub fn undo() {
  @saved.read_again()
  var earlier = copy @book
  if @history.undo(edit earlier) { @saved.set(earlier) }
}

pub fn redo() {
  @saved.read_again()
  var later = copy @book
  if @history.redo(edit later) { @saved.set(later) }
}
