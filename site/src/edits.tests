import json
import random
import ./book { menu_id }
import ./card { sections }
import ./driving { named }
import ./effects { effects }
import ./kinds { can_hold, is_in_pantry }
import ./random_books { random_book }
import ./recipe { Recipe }
import ./sample { sample_book }
import ./suggestions { suggestions }
import ./terms { Terms, open_parts }
import ./wave { marks }

fn part_names(book: Book, id: Id) -> List<Text> {
  book.entry(id).lines.map(line => book.entry(line.part).name)
}

test "a sauce can't be put inside one that it's made from" {
  var book = sample_book()
  loop_back = Edit.add_line(named(book, "Coconut milk"), named(book, "Peanut sauce"))
  expect apply(edit book, loop_back) fails Fault.contains_itself(_)
  expect book == sample_book()
}

test "only what nothing uses can be deleted, and never the menu itself" {
  var book = sample_book()
  (bass, steamed) = (named(book, "Sea bass"), named(book, "Lime sea bass"))
  expect apply(edit book, :delete(bass)) fails Fault.in_use("Lime sea bass")
  expect apply(edit book, :delete(menu_id)) fails Fault.unreadable

  apply(edit book, :remove_line(steamed, bass))
  apply(edit book, :delete(bass))
  expect apply(edit book, :rename(bass, "Bream")) fails Fault.gone

  // The next entry mustn't take the id of one that's still there.
  apply(edit book, :add_new(steamed, " Bream ", :ingredient(:seafood)))
  expect part_names(book, steamed) == ["Lemongrass", "Nam jim", "Bream"]
  expect book.entries.size == sample_book().entries.size
}

test "a stand-in is another ingredient, and neither of them is a request" {
  var book = sample_book()
  (lime, tamarind) = (named(book, "Lime"), named(book, "Tamarind"))
  apply(edit book, :set_stand_in(lime, tamarind))
  before = copy book

  other = named(book, each("Mild", "Nam jim", "Som tam", "Heat"))
  expect apply(edit book, :set_stand_in(lime, other)) fails Fault.bad_stand_in(_, "Lime")
  expect apply(edit book, :set_stand_in(other, lime)) fails Fault.bad_stand_in("Lime", _)
  expect apply(edit book, :set_source(each(lime, tamarind), :request)) fails Fault.bad_stand_in(
    "Tamarind",
    "Lime",
  )
  expect apply(edit book, :set_stand_in(lime, lime)) fails Fault.unreadable
  expect apply(edit book, :set_stand_in(lime, 999)) fails Fault.gone
  expect book == before
}

test "a stand-in can't be deleted, but what it stands in for can" {
  var book = Book("Café")
  lime = book.add(Entry { name: "Lime", kind: :ingredient(:plant) })
  lemon = book.add(Entry { name: "Lemon", kind: :ingredient(:plant), stand_in: lime })
  expect apply(edit book, :delete(lime)) fails Fault.stands_in("Lemon")
  apply(edit book, :delete(lemon))
  apply(edit book, :delete(lime))
}

test "nothing can be added to an entry that another tab has just deleted" {
  var book = Book("Café")
  soup = book.add(Entry { name: "Soup", kind: :dish })
  apply(edit book, :delete(soup))

  // The new entry would get the soup's old id.
  expect apply(edit book, :add_new(soup, "Broth", :sauce)) fails Fault.gone
}

// Spells a name in some other way that looks the same on the page.
fn lookalike(name: Str, edit rng: random.Rng) -> Text {
  spaces: List<Text> = [" ", "  ", "\t", "\u{a0}", " \u{202f}"]
  unseen: List<Text> = ["\u{ad}", "\u{200b}", "\u{200e}", "\u{200f}", "\u{2060}", "\u{feff}"]
  var spelled = ""
  for letter in " {name} ".chars {
    if letter == ' ' {
      spelled += spaces[rng.below(spaces.size)]
    } else {
      spelled.push_char(letter)
    }

    if rng.below(8) == 0 { spelled += unseen[rng.below(unseen.size)] }
  }

  spelled
}

test "a name that looks like one in the pantry is taken for that one" (seed: u32) {
  var book = sample_book(), rng = random.new(seed)
  stocked = book.entries.keys().filter(id => is_in_pantry(book.entry(id).kind))
  id = stocked[rng.below(stocked.size)]
  typed = lookalike(book.entry(id).name, edit rng)
  other = book.add(Entry { name: "Other", kind: :sauce })
  expect apply(edit book, :rename(other, typed)) fails Fault.same_name(_)
  expect apply(edit book, :add_new(other, typed, :sauce)) fails Fault.same_name(_)
  expect suggestions(book, other, typed)[0].change == :add_line(other, id)
  expect apply(edit book, :rename(other, lookalike("", edit rng))) fails Fault.blank_name
}

// The recipe's name, and those of all that a guest can get inside it.
fn on_sale(recipe: Recipe, terms: Terms) -> List<Text> {
  [recipe.name] + open_parts(recipe, terms).flat_map(part => on_sale(part, terms))
}

test "a half-entered dish or set is neither sold nor reported, wherever it's put" (seed: u32) {
  var book = random_book(seed), rng = random.new(seed)
  kind = if rng.below(4) == 0 { Kind.set } else { Kind.dish }
  holders = book.entries.keys().filter(id => can_hold(book.entry(id).kind, kind))
  apply(edit book, :add_new(holders[rng.below(holders.size)], "Larb", kind))
  for ingredient in 1..=7 {
    if rng.below(3) == 0 { apply(edit book, :add_line(named(book, "Larb"), ingredient)) }
  }

  for terms in [book.today(), book.today().for_vegetarian()] {
    for listing in sections(book.whole_menu(), terms).flat_map(section => section.listings) {
      expect not on_sale(listing.recipe, terms).has("Larb")
    }
  }

  expect not marks(book).any(mark => mark.name == "Larb")
  for effect in effects(book.whole_menu(), book) {
    expect effect.dish != "Larb" and not effect.detail.contains("Larb")
  }
}

test "a line moves with its price" {
  var book = sample_book()
  rice = named(book, "Rice")
  apply(edit book, :move_line(rice, named(book, "Coconut rice"), named(book, "Jasmine rice")))
  apply(edit book, :move_line(rice, named(book, "Jasmine rice"), none))
  expect part_names(book, rice) == ["Coconut rice", "Sticky rice", "Jasmine rice"]
  expect book.entry(rice).lines.map(line => line.price) == [15, 0, 0]
}

test "after any edits, the book reads back and its menu can be worked out" (changes: List<Edit>) {
  var book = sample_book()
  for change in changes {
    // Another book comes from a file, which has its names tidied as it opens.
    made: Edit = if change is :replace(other) {
      :replace(soundness.try_read(json.encode(other)) else continue)
    } else {
      change
    }

    _ = apply(edit book, made) catch _ { continue }
  }

  expect soundness.read(json.encode(book)) == book
  _ = effects(book.whole_menu(), book)
}
