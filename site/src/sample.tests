import ./listing { listings }
import ./soundness

test "the sample is sound, uses all that it has, and can all be ordered" {
  book = sample_book()
  soundness.check(book)
  for id, _ in book.entries { expect id == menu_id or not book.users(id).is_empty() }
  for section in book.whole_menu().parts {
    expect listings(section, book.today()).size == section.parts.size
  }
}
