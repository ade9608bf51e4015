// Sorts all that can run out onto the pantry's shelves.
import text_search
import ./book { Book, Line }
import ./recipe { Id, Kind, Source, Swap }
import ./terms { can_make }

// Something is `blocked` if it hasn't been marked itself, but can't be made from what's left.
pub type Stock = in_stock | sold_out | draft | blocked

pub data Jar { key id: Id, name: Text, emoji: Text, stock: Stock, swap: Swap? }
pub data Shelf { key label: Text, jars: List<Jar> }

pub fn shelves(book: Book, search: Str) -> List<Shelf> {
  var all = Source.all.map(source => shelf(book, source.label, :ingredient(source)))
  all.push(shelf(book, "Sauces and preps", :sauce))
  all.push(shelf(book, "Whole dishes", :dish))
  for edit it in all {
    it.jars.retain(jar => text_search.contains(jar.name, search.trim()))
  }

  all.filter(it => not it.jars.is_empty())
}

fn shelf(book: Book, label: Str, kind: Kind) -> Shelf {
  terms = book.today()
  var jars = List<Jar>()
  for id, entry in book.entries {
    if entry.kind != kind { continue }

    stock: Stock = if entry.is_sold_out {
      :sold_out
    } else if entry.is_draft() {
      :draft
    } else if can_make(book.write_out(Line { part: id }), terms) {
      :in_stock
    } else {
      :blocked
    }

    jars.push(Jar { id, name: entry.name, emoji: entry.emoji, stock, swap: book.swap_for(id) })
  }

  Shelf { label, jars }
}
