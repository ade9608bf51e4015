part of soundness

proof fn fits_in_more(book: Book, id: Id, levels: Int) {
  require fits(book, id, levels)
  claim fits(book, id, levels + 1)
  decreases levels

  prove every line in lines_of(book, id) { fits(book, line.part, levels) } by {
    fits_in_more(book, line.part, levels - 1)
  }
}

// An entry that's inside itself would fit in ever fewer levels.
proof fn never_fits(book: Book, id: Id, levels: Int) {
  require levels <= max_levels
  require every more in 0..=max_levels {
    if fits(book, id, more) { fits(book, id, more - 1) }
  }

  claim not fits(book, id, levels)
  decreases levels

  if levels > 0 { never_fits(book, id, levels - 1) }
}

// The entries that aren't in `rest` have been looked at.
spec fn are_names_checked(book: Book, rest: SpecMap<Id, Entry>) -> Bool {
  every id, done in book.entries {
    if not rest.has(id) {
      not unicode.trim(done.name).is_empty() and every other_id, other in book.entries {
        if other_id != id and not rest.has(other_id) { are_told_apart(done, other) }
      }
    }
  }
}

spec fn is_in_group(entry: Entry, is_pantry: Bool) -> Bool {
  if is_pantry { is_in_pantry(entry.kind) } else { is_dish_or_set(entry.kind) }
}

// `keys` has the names that have been looked at in the pantry, or else among the dishes and sets.
spec fn are_keys_so_far(
  book: Book,
  rest: SpecMap<Id, Entry>,
  keys: Set<Text>,
  is_pantry: Bool,
) -> Bool {
  every id, done in book.entries {
    if not rest.has(id) and is_in_group(done, is_pantry) {
      unicode.name_key(done.name) returns _ and keys.has(unicode.name_key(done.name))
    }
  }
    and every key in keys {
      any id, done in book.entries {
        not rest.has(id)
          and is_in_group(done, is_pantry)
          and unicode.name_key(done.name) returns _
          and unicode.name_key(done.name) == key
      }
    }
}
