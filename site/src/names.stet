// How the names that the owner types are stored, and told apart.
import unicode

// These come along with pasted text. The joiners aren't here, since they change what's drawn.
const unseen = "\u{ad}\u{200b}\u{200e}\u{200f}\u{2060}\u{feff}"

// Drops what the page wouldn't show, so that it can't make one name pass for two.
pub fn tidy(typed: Str) -> Text {
  shown = unicode.split_where(typed, letter => unseen.chars.has(letter)).join("")
  unicode.words(shown).join(" ")
}

// Tells apart names that read alike, with numbers that make none of the other names.
pub type Numberer { counts: Map<Text, Int>, first: Int, next: Map<Text, Int> = Map() }

pub fn Numberer.new(names: [Text], first: Int) -> Numberer {
  var counts = Map<Text, Int>()
  for name in names { counts.get_or_insert(unicode.name_key(name), 0) += 1 }
  Numberer { counts, first }
}

pub fn Numberer.is_repeated(self, name: Str) -> Bool {
  @counts.get(unicode.name_key(name)) is some(count) and count > 1
}

// Gives the name with the first number that's still free for it.
pub fn Numberer.number(edit self, name: Str) -> Text {
  claim result.starts_with(name)

  key = unicode.name_key(name)
  var number = @next.get(key) else @first
  while @counts.has(unicode.name_key("{name} {number}")) { number += 1 }
  @next[key] = number + 1
  "{name} {number}"
}

expect tidy(" Fish \u{a0}sauce\u{200b} ") == "Fish sauce"
expect tidy("น้ำ\u{200b}ปลา") == "น้ำปลา"
expect tidy("👩\u{200d}🍳 Chef's") == "👩\u{200d}🍳 Chef's"
