// Places the wave's marks in rows, with what has run out at the bottom. A line that skips a row
// gets a narrow lane there, so that it never passes behind a box.
import ./recipe { Id }
import ./wave { Mark }

pub const box_width = 136
pub const box_height = 46
const gap = 12
const lane_width = 8
const row_pitch = 110
const margin = 40

// `x` is the middle of the box, and `y` its top.
pub data Placed { mark: Mark, x: Int, y: Int }
pub data Link { from: Mark, to: Id, path: Text }
pub data Drawing { width: Int, height: Int, boxes: List<Placed>, links: List<Link> }

pub fn lay_out(marks: [Mark]) -> Drawing {
  top_level = marks.map(mark => mark.level).max() else 0

  // This has the middle of each box and lane, by its level and its mark, measured from the center.
  var places = Map<(Int, Id), Int>(), widest = 0
  for level in 0..=top_level { widest = max(widest, place_row(marks, level, edit places)) }

  grid = Grid { places, top_level, width: widest + 2 * margin }
  var links = List<Link>()
  for mark in marks {
    for cause in marks.filter(other => mark.causes.has(other.id)) {
      links.push(Link { from: cause, to: mark.id, path: grid.path(cause, mark) })
    }
  }

  Drawing {
    width: grid.width,
    height: grid.y(0) + box_height + margin,
    boxes: marks.map(mark => Placed {
      mark,
      x: grid.x(mark.level, mark.id),
      y: grid.y(mark.level),
    }),
    links,
  }
}

// Orders a row by where its lines come from, which keeps most of them from crossing. Returns the
// row's width.
fn place_row(marks: [Mark], level: Int, edit places: Map<(Int, Id), Int>) -> Int {
  var row = marks.filter(mark => mark.level == level or needs_lane(marks, mark, level))
  row.sort_by(mark => pull(mark, level, places))

  width = row.sum(mark => room(mark, level))
  var left = -width / 2
  for mark in row {
    places[(level, mark.id)] = left + room(mark, level) / 2
    left += room(mark, level)
  }

  width
}

fn needs_lane(marks: [Mark], mark: Mark, level: Int) -> Bool {
  mark.level < level and marks.any(above => above.level > level and above.causes.has(mark.id))
}

fn room(mark: Mark, level: Int) -> Int {
  gap + if mark.level == level { box_width } else { lane_width }
}

fn pull(mark: Mark, level: Int, places: Map<(Int, Id), Int>) -> Int {
  sources: List<Id> = if mark.level == level { mark.causes } else { [mark.id] }
  if sources.is_empty() { return 0 }
  sources.sum(id => places[(level - 1, id)]) / sources.size
}

type Grid { places: Map<(Int, Id), Int>, top_level: Int, width: Int }

fn Grid.x(self, level: Int, id: Id) -> Int { @width / 2 + @places[(level, id)] }

fn Grid.y(self, level: Int) -> Int { margin + (@top_level - level) * row_pitch }

// An SVG path from the top of one box to the bottom of another.
fn Grid.path(self, from: Mark, to: Mark) -> Text {
  var x = @x(from.level, from.id)
  var path = "M{x} {@y(from.level)}"
  for level in from.level + 1..=to.level {
    next_x = @x(level, if level == to.level { to.id } else { from.id })
    bottom = @y(level) + box_height
    middle = (bottom + @y(level - 1)) / 2
    path += "C{x} {middle} {next_x} {middle} {next_x} {bottom}"
    if level < to.level { path += "V{@y(level)}" }
    x = next_x
  }

  path
}
