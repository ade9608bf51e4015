// Numbers the choices of a dish, and the options of a choice, that would read alike. Every screen
// draws from the numbered recipe, so they agree, and no number depends on the pantry.
import ./book { Book, Line, is_from, is_written_out }
import ./names { Numberer }
import ./recipe { Recipe }

// Nothing differs, at any level, but what has been added to the end of a name.
pub spec fn is_numbering_of(shown: Recipe, plain: Recipe) -> Bool {
  (shown.id, shown.kind, shown.price) == (plain.id, plain.kind, plain.price)
    and (shown.is_draft, shown.allergens, shown.swap)
      == (plain.is_draft, plain.allergens, plain.swap)
    and shown.name.starts_with(plain.name)
    and shown.parts.size == plain.parts.size
    and every i in 0..shown.parts.size { is_numbering_of(shown.parts[i], plain.parts[i]) }
}

pub fn numbered(recipe: Recipe) -> Recipe {
  claim is_numbering_of(result, recipe)

  var numberer = Numberer(read_together(recipe), first: 1)
  number_parts(recipe, edit numberer)
}

// So whatever is proved from `is_from` holds for the recipes that the page draws.
pub proof fn a_numbered_recipe_is_from_its_book(
  book: Book,
  line: Line,
  plain: Recipe,
  shown: Recipe,
) {
  require is_written_out(plain, book, line) and is_numbering_of(shown, plain)
  claim is_from(book, shown) and shown.id == line.part and shown.price == line.price

  lines = book.entries[line.part].lines
  prove every i in 0..shown.parts.size {
    is_from(book, shown.parts[i])
      and shown.parts[i].id == lines[i].after(plain.parts[i].swap).part
      and shown.parts[i].price == lines[i].price
  } by {
    a_numbered_recipe_is_from_its_book(
      book,
      lines[i].after(plain.parts[i].swap),
      plain.parts[i],
      shown.parts[i],
    )
  }
}

// A guest reads a dish's choices and a choice's options. A draft is no option.
fn is_read(outer: Recipe, part: Recipe) -> Bool {
  part.is_choice() or outer.is_choice() and not part.is_draft
}

// The choices of a sauce that a dish always has are printed as that dish's own.
fn is_blended(outer: Recipe, part: Recipe) -> Bool {
  part.kind == :sauce and outer.kind is :set | :dish | :sauce
}

fn read_together(recipe: Recipe) -> List<Text> {
  var names = List<Text>()
  for part in recipe.parts {
    if is_read(recipe, part) { names.push(part.name) }
    if is_blended(recipe, part) { names.append(read_together(part)) }
  }

  names
}

fn number_parts(recipe: Recipe, edit numberer: Numberer) -> Recipe {
  claim is_numbering_of(result, recipe)

  var parts = List<Recipe>()
  for part in recipe.parts {
    var shown = if is_blended(recipe, part) {
      number_parts(part, edit numberer)
    } else {
      numbered(part)
    }

    if is_read(recipe, part) and numberer.is_repeated(part.name) {
      shown.name = numberer.number(part.name)
    }

    parts.push(shown)
  }

  Recipe { ..recipe, parts }
}
