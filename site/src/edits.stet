// Every change that the owner can make to the book.
import ./book { Book, Entry }
import ./recipe { Id }
import ./soundness { Fault }

pub type Edit = mark(id: Id, is_sold_out: Bool) | restock

// A change that would leave the book unsound is refused whole.
pub fn apply(edit book: Book, change: Edit) fails Fault {
  claim if fails { identical(book, old book) }

  var changed = copy book
  make(edit changed, change)
  soundness.check(changed)
  book = changed
}

fn make(edit book: Book, change: Edit) fails Fault {
  match change {
    :mark(id, is_sold_out) => existing(edit book, id).is_sold_out = is_sold_out
    :restock => for _, edit entry in book.entries { entry.is_sold_out = false }
  }
}

// Another tab may have deleted the entry.
fn existing(book: Book, id: Id) -> edit Entry fails Fault {
  book.entries.get(id) else fail Fault.gone
}
