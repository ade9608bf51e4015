// What an edit must never do to the owner, stated from her side. Each lemma starts from what
// `apply` is proved to do.
import ./book { Book, Line, is_written_out }
import ./edit_rules { is_made, makes_sense }
import ./edits { Edit }
import ./recipe { Id, Recipe }
import ./soundness { count_parts, fits, has_good_lines, has_good_names, is_sound, lines_of }

// Marking squid sells out the squid and nothing else, and unmarking it brings back nothing else.
pub proof fn a_mark_is_for_one_thing(before: Book, after: Book, id: Id, is_sold_out: Bool) {
  require is_made(:mark(id, is_sold_out), before, after)
  require before.entries.get(id)?.kind is some(:ingredient(_) | :sauce | :dish)
  claim after.today().sold_out.has(id) == is_sold_out
  claim every other: Id {
    other == id or after.today().sold_out.has(other) == before.today().sold_out.has(other)
  }
}

pub proof fn restocking_leaves_nothing_sold_out(before: Book, after: Book) {
  require is_made(:restock, before, after)
  claim every id: Id { not after.today().sold_out.has(id) }
}

// Neither changes a name, a price, a rule, what's a draft or what anything is made of, except by
// starting or ending a swap.
pub proof fn stock_changes_no_recipe(
  change: Edit,
  before: Book,
  after: Book,
  recipe: Recipe,
  line: Line,
) {
  require change is :mark(_, _) | :restock and is_made(change, before, after)
  require every id: Id { after.swap_for(id) == before.swap_for(id) }
  require is_written_out(recipe, before, line)
  claim is_written_out(recipe, after, line)

  lines = lines_of(before, line.part)
  prove every i in 0..recipe.parts.size {
    is_written_out(recipe.parts[i], after, lines[i].after(recipe.parts[i].swap))
  } by {
    part = recipe.parts[i]
    stock_changes_no_recipe(change, before, after, part, lines[i].after(part.swap))
  }
}

// Even then, the book keeps the usual recipes for when the pantry is full.
pub proof fn stock_changes_no_usual_recipe(change: Edit, before: Book, after: Book) {
  require change is :mark(_, _) | :restock and is_made(change, before, after)
  claim every id: Id {
    after.restocked().entries.get(id) == before.restocked().entries.get(id)
  }
}

// Short of deleting an entry or replacing the book, no edit changes by the way whether a thing is
// sold out or ready, what an ingredient is or has in it, what stands in for it, which parts a
// recipe has or what they cost.
pub proof fn nothing_changes_by_the_way(change: Edit, before: Book, after: Book, id: Id) {
  require makes_sense(change, before) and is_made(change, before, after)
  require before.entries.has(id)
  require change is not :replace(_) and change != :delete(id)
  claim after.entries.has(id)

  spec was = before.entries[id]
  spec now = after.entries[id]
  claim now.is_sold_out == was.is_sold_out
    or change == :restock
    or change == :mark(id, now.is_sold_out)
  claim now.is_ready == was.is_ready or change == :set_ready(id, now.is_ready)
  claim now.allergens == was.allergens or change is :tick(ticked, _, _) and ticked == id
  claim now.stand_in == was.stand_in or change == :set_stand_in(id, now.stand_in)
  claim if was.kind is :ingredient(_) and now.kind != was.kind {
    now.kind is :ingredient(source) and change == :set_source(id, source)
  }

  claim every line in was.lines {
    now.lines.has(line)
      or change == :remove_line(id, line.part)
      or change is :set_price(outer, part, _) and (outer, part) == (id, line.part)
  }
}

// So `apply` has no reason to refuse a mark or a restock.
pub proof fn stock_keeps_a_book_sound(change: Edit, before: Book, after: Book) {
  require change is :mark(_, _) | :restock and is_made(change, before, after)
  require is_sound(before)
  claim is_sound(after)

  prove every id: Id { lines_of(after, id) == lines_of(before, id) }
  prove every id: Id {
    fits(after, id, 24) == fits(before, id, 24)
      and count_parts(after, id, 24) == count_parts(before, id, 24)
  } by {
    same_lines_same_size(before, after, id, 24)
  }

  prove has_good_names(after)
  prove every _, entry in after.entries { has_good_lines(after, entry) }
}

proof fn same_lines_same_size(before: Book, after: Book, id: Id, levels: Int) {
  require every any_id: Id { lines_of(after, any_id) == lines_of(before, any_id) }
  claim fits(after, id, levels) == fits(before, id, levels)
  claim count_parts(after, id, levels) == count_parts(before, id, levels)
  decreases levels

  if levels > 0 {
    prove every line in lines_of(before, id) {
      fits(after, line.part, levels - 1) == fits(before, line.part, levels - 1)
        and count_parts(after, line.part, levels - 1) == count_parts(before, line.part, levels - 1)
    } by {
      same_lines_same_size(before, after, line.part, levels - 1)
    }
  }
}
