// What must never happen to a guest or to the owner, stated from their side. These look at what's
// on the plate, and not at how the rules got it there. Each topic has a file in promises/, and this
// one has the words that they share.
import ./allergens { Allergen }
import ./book { Book, is_from }
import ./concerns { is_on_plate, some_order_has }
import ./labels { Labels, are_labels_for }
import ./needs { Needs }
import ./new_allergens { NewAllergens, are_new_allergens, is_listed }
import ./order { Order, is_complete }
import ./picking { is_under_way }
import ./recipe { Id, Recipe, Rule, Swap }
import ./soundness { has_good_stand_ins, is_sound }
import ./terms { Terms }

part promises/stock
part promises/orders
part promises/needs
part promises/labels
part promises/stand_ins
part proofs/promises

spec fn uses(order: Order, id: Id) -> Bool {
  order.id == id or any pick in order.picks { pick is some(part) and uses(part, id) }
}

spec fn is_ticked(book: Book, id: Id, allergen: Allergen) -> Bool {
  book.entries.get(id) is some(entry)
    and entry.kind is :ingredient(_)
    and entry.allergens is some(ticks)
    and ticks.has(allergen)
}

spec fn is_unticked_food(book: Book, id: Id) -> Bool {
  book.entries.get(id) is some(entry)
    and entry.kind is :ingredient(source)
    and source != :request
    and entry.allergens is none
}
