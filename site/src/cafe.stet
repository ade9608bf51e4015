// The state that every screen shares.
import ./sample { sample_book }

pub var book = sample_book()
pub live menu = @book.whole_menu()
pub live terms = @book.today()
