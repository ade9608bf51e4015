import ./fixtures { grill, id_of, out_of, supper }
import ./model { every_plate, random_day }
import ./questions { questions, receipt }

fn step(path: [Str], option: Str, is_picked: Bool = true) -> Step {
  Step { path: path.map(name => id_of(name)), option: id_of(option), is_picked }
}

test "a pick replaces the last one, and brings its own choices" {
  order = replay(supper(), out_of([]), [step(["Main"], "Grill")]) else panic("it can be made")
  expect receipt(order).map(line => (line.depth, line.name, line.price))
    == [(0, "Supper", 300), (1, "Grill", 30), (2, "Squid", 10), (2, "Corn", 25)]
}

test "a step is passed over if its option has run out" {
  steps = [step(["Topping"], "Peanuts")]
  expect replay(grill(), out_of([]), steps)?.total() == 240
  expect replay(grill(), out_of(["Peanuts"]), steps)?.total() == 235
}

test "whatever is pressed, the receipt adds up, and a ready order is a real one" (
  seed: u32,
  presses: List<(u8, u8)>,
) {
  (recipe, terms) = random_day(seed)
  var order = replay(recipe, terms, []) else return
  var steps = List<Step>()
  for (row, column) in presses {
    asked = questions(recipe, order, terms)
    if asked.is_empty() { break }
    question = asked[row % asked.size]
    answer = question.answers[column % question.answers.size]
    steps.push(Step { path: question.path, option: answer.id, is_picked: not answer.is_picked })
    order = replay(recipe, terms, steps) else panic("it could be made before")
  }

  expect receipt(order).sum(line => line.price) == order.total()
  is_answered = questions(recipe, order, terms).all(question => question.missing() == 0)
  expect is_ready(recipe, order, terms) == is_answered
  expect every_plate(recipe, terms.sold_out).any(plate => plate.ids == ids_in(order)) == is_answered
}

fn ids_in(order: Order) -> List<Id> {
  [order.id] + order.picks.filter_map(pick => pick).flat_map(pick => ids_in(pick))
}
