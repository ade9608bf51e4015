// Small random recipe books. As in a real one, a sauce, a choice or a dish is used in many places.
import random
import ./allergens { Allergen }
import ./book { Book, Entry, Line, menu_id }
import ./kinds { can_be_swapped, can_hold, can_run_out, charges_for_parts, noun }
import ./recipe { Id, Kind, Rule, Source }

// The slow model lists every order, so no entry may have more than this many.
const most_orders = 1000

// Each entry is made from earlier ones. About one in ten of the things that can run out has, and
// as many of the dishes and sets are drafts.
pub fn random_book(seed: u32) -> Book {
  var writer = Writer { rng: random.new(seed), book: Book("Café") }
  for source in [Source.plant, :plant, :plant, :egg_or_dairy, :seafood, :meat] {
    _ = writer.add(:ingredient(source), 0)
  }

  _ = writer.add(:ingredient(Source.all[writer.rng.below(Source.all.size)]), 0)
  for _ in 0..3 {
    for _ in 0..2 { writer.add_choice() }
    _ = writer.add(:sauce, 1 + writer.rng.below(2))
    for _ in 0..2 { _ = writer.add(:dish, writer.one_of([0, 1, 2, 2, 2, 3, 3])) }
  }

  writer.add_choice()
  _ = writer.add(:set, 2 + writer.rng.below(2))
  for _ in 0..3 {
    section = writer.add(:section, 1 + writer.rng.below(4))
    writer.book.entry(menu_id).lines.push(Line { part: section })
  }

  for id in writer.book.entries.keys() {
    if writer.book.entry(id).kind is :dish | :set and writer.rng.below(10) == 0 {
      writer.book.entry(id).is_ready = false
    }
  }

  writer.book
}

// That book is like an older one. In this, few ingredients are left with no tick, and the others
// have any allergens, whatever their shelves. Most dishes and sauces list some fixed food.
pub fn ticked_book(seed: u32) -> Book {
  var book = random_book(seed), rng = random.new(~seed)
  for _, edit entry in book.entries {
    if entry.kind is :ingredient(_) and rng.below(16) > 0 {
      odds = if entry.kind == :ingredient(:plant) { 24 } else { 8 }
      entry.allergens = Allergen.all.filter(_ => rng.below(odds) == 0)
    }

    // A guest's needs rule out plenty, so less has run out.
    if rng.below(2) == 0 { entry.is_sold_out = false }

    // The first three ingredients are plants.
    plant = 1 + rng.below(3)
    if entry.kind is :dish | :sauce and not entry.uses(plant) and rng.below(4) > 0 {
      entry.lines.push(Line { part: plant })
    }
  }

  book
}

// Here most food has a stand-in, and more of it has run out. Some stand-ins have run out too, and
// some have their own.
pub fn book_with_stand_ins(seed: u32) -> Book {
  var book = ticked_book(seed), rng = random.new(seed ^ 0x5555)
  foods = book.entries.keys().filter(id => can_be_swapped(book.entry(id).kind))
  for id in foods {
    other = foods[rng.below(foods.size)]
    if other != id { book.entry(id).stand_in = other }
    book.entry(id).is_sold_out = rng.below(3) == 0

    // An option isn't swapped, so many give way to a sauce that's made of them.
    sauce = book.add(Entry { name: "puree{id}", kind: :sauce, lines: [Line { part: id }] })
    for _, edit entry in book.entries {
      for edit line in entry.lines {
        if entry.kind is :choice(_) and line.part == id and rng.below(4) > 0 { line.part = sauce }
      }
    }
  }

  book
}

// `orders` has a limit on the number of orders that each entry has.
type Writer { rng: random.Rng, book: Book, orders: Map<Id, Int> = Map() }

fn Writer.one_of(edit self, numbers: [Int]) -> Int { numbers[@rng.below(numbers.size)] }

fn Writer.add_choice(edit self) {
  least = @one_of([0, 1, 1, 2])
  most = max(1, least + @one_of([0, 0, 1, 2]))
  _ = @add(:choice(Rule { least, most }), least + @one_of([0, 1, 2, 2, 3]))
}

fn Writer.add(edit self, kind: Kind, wanted: Int) -> Id {
  var lines = List<Line>(), orders = 1
  for part in @candidates(kind) {
    if lines.size == wanted { break }

    more = orders * (@orders[part] + if kind is :choice(_) { 1 } else { 0 })
    if kind != :section {
      if more > most_orders { continue }
      orders = more
    }

    lines.push(Line { part, price: if charges_for_parts(kind) { @rng.below(4) * 10 } else { 0 } })
  }

  name = "{noun(kind)}{@book.entries.size}"
  is_sold_out = can_run_out(kind) and @rng.below(10) == 0
  id = @book.add(Entry { name, kind, lines, is_sold_out })
  @orders[id] = orders
  id
}

// Ingredients come last more often than not, so that the recipes are deep and overlap.
fn Writer.candidates(edit self, outer: Kind) -> List<Id> {
  var ids = @orders.keys().filter(id => can_hold(outer, @book.entry(id).kind))
  @rng.shuffle(edit ids)
  if outer is not :choice(_) and @rng.below(4) > 0 {
    ids.sort_by(id => @book.entry(id).kind is :ingredient(_))
  }

  ids
}
