// The picture of the ripple, from the pantry at the bottom up to the sets.
import extra/zoomable { Zoomable }
import ./cafe
import ./recipe { Id }
import ./wave
import ./wave_layout { Placed, box_height, box_width, lay_out }

// Each level appears this long after the one below it.
const delay_ms = 140
const longest_name = 18

pub view RippleMap() {
  var pointed_at: Id? = none
  live drawing = lay_out(wave.marks(cafe.book))

  if @drawing.boxes.is_empty() { return }
  <figure class="sea">
    <Zoomable label="How the shortage spreads">
      <svg
        class="wave-map"
        viewBox="0 0 {@drawing.width} {@drawing.height}"
        style.max-height="{@drawing.height * 9 / 8}px"
      >
        for link in @drawing.links key (link.from.id, link.to) {
          <path
            class="line {link.from.state.name}"
            class.lit={@pointed_at == link.to or @pointed_at == link.from.id}
            style.animation-delay="{link.from.level * delay_ms}ms"
            pathLength="1"
            d={link.path}
          />
        }
        for placed in @drawing.boxes key placed.mark.id {
          <MarkBox
            placed={placed}
            on.point={@pointed_at = if value { placed.mark.id } else { none }}
          />
        }
      </svg>
    </Zoomable>
    <figcaption>
      <span class="sold_out">"Sold out"</span>
      <span class="blocked">"Can't be completed"</span>
      <span class="changed">"Dearer, or no longer vegetarian"</span>
      <span class="holds">"The ripple stops here"</span>
    </figcaption>
  </figure>
}

view MarkBox(placed: Placed, on.point: Bool) {
  live mark = placed.mark

  <g
    class="mark {@mark.state.name}"
    transform="translate({placed.x} {placed.y})"
    style.animation-delay="{@mark.level * delay_ms}ms"
    on.pointerenter={on.point(true)}
    on.pointerleave={on.point(false)}
  >
    if @mark.state == :sold_out {
      <ellipse class="ring" cy={box_height / 2} rx="84" ry="34"/>
    }
    <rect x={-box_width / 2} width={box_width} height={box_height} rx="12"/>
    <text class="name" y="20">{shortened(@mark.name)}</text>
    <text class="caption" y="36">"{@mark.emoji} {@mark.caption}"</text>
  </g>
}

fn shortened(name: Str) -> Text {
  if name.char_count() <= longest_name { return name }

  var short = ""
  for letter in name.chars {
    if short.char_count() < longest_name - 1 { short.push_char(letter) }
  }

  "{short}…"
}

expect shortened("Fisherman's supper") == "Fisherman's supper"
expect shortened("Crème brûlée à la noix de coco") == "Crème brûlée à la…"
