// How the names that the owner types are stored.
import unicode

// These come along with pasted text. The joiners aren't here, since they change what's drawn.
const unseen = "\u{ad}\u{200b}\u{200e}\u{200f}\u{2060}\u{feff}"

// Drops what the page wouldn't show, so that it can't make one name pass for two.
pub fn tidy(typed: Str) -> Text {
  shown = unicode.split_where(typed, letter => unseen.chars.has(letter)).join("")
  unicode.words(shown).join(" ")
}

expect tidy(" Fish \u{a0}sauce\u{200b} ") == "Fish sauce"
expect tidy("น้ำ\u{200b}ปลา") == "น้ำปลา"
expect tidy("👩\u{200d}🍳 Chef's") == "👩\u{200d}🍳 Chef's"
