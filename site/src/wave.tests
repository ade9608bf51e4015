import ./sample { sample_book }
import ./wave_layout { box_height, box_width, lay_out }

fn without(names: [Str]) -> Book {
  var book = sample_book()
  for _, edit entry in book.entries { entry.is_sold_out = names.has(entry.name) }
  book
}

test "the wave stops at a choice that has a cheaper option left" {
  found = marks(without(["Squid"]))
  lines = found.map(mark => {
    causes = found.filter(cause => mark.causes.has(cause.id)).map(cause => cause.name)
    "{mark.name}: {mark.caption} < {causes.join(", ")}"
  })

  expect lines == [
    "Squid: sold out < ",
    "Protein: 4 of 5 left < Squid",
    "In the pot: up ฿10 < Squid",
    "Skewers: up ฿15 < Squid",
    "Tom yum: up ฿10 < In the pot",
    "Grilled squid: can't make < Squid",
    "Beach skewers: up ฿15 < Skewers",
    "Starter: 3 of 3 left < Tom yum",
    "From the boat: up ฿120 < Grilled squid",
    "Fisherman's supper: up ฿130 < Tom yum, From the boat",
  ]
}

test "the wave carries a loss that only vegetarians would notice" {
  changed = marks(without(["Jay paste"])).filter(mark => mark.state == :changed)
  expect changed.map(mark => "{mark.name}: {mark.caption}") == [
    "Curry paste: no veggie",
    "Green curry: no veggie",
    "Mains: veggie up ฿10",
    "Sunset for two: veggie up ฿10",
  ]
}

test "boxes never overlap or leave the picture, and each cause has a line" (picks: List<u8>) {
  var book = sample_book()
  for pick in picks { book.entry(pick % book.entries.size).is_sold_out = true }

  drawing = lay_out(marks(book))
  expect drawing.links.size == drawing.boxes.sum(placed => placed.mark.causes.size)
  for i, a in drawing.boxes {
    expect box_width / 2 <= a.x <= drawing.width - box_width / 2
    expect 0 <= a.y <= drawing.height - box_height
    for b in drawing.boxes[..i] {
      expect (a.x - b.x).abs() > box_width or (a.y - b.y).abs() > box_height
    }
  }
}
