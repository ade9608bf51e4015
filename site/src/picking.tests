import ./fixtures { choice, dish, food, grill, id_of, out_of, sauce, supper }
import ./model { every_plate, random_days }
import ./questions { questions, receipt }

fn step(path: [Str], option: Str, is_picked: Bool = true) -> Step {
  Step { path: path.map(name => id_of(name)), option: id_of(option), is_picked }
}

// Presses each in turn, as the dialog does.
fn replay(recipe: Recipe, terms: Terms, steps: [Step]) -> Order? {
  var order = try current_order(recipe, terms, none)
  for next in steps {
    take_step(recipe, edit order, terms, next)
    order = try current_order(recipe, terms, order)
  }

  order
}

fn names(order: Order?) -> List<Text> { receipt(order else return []).map(line => line.name) }

test "a pick that has run out leaves a gap, and the others stay" {
  chosen = replay(grill(), out_of([]), [step(["Skewers"], "Prawn"), step(["Topping"], "Peanuts")])
  expect names(chosen) == ["Grill", "Prawn", "Corn", "Peanuts"]
  expect names(current_order(grill(), out_of(["Corn"]), chosen)) == ["Grill", "Prawn", "Peanuts"]
  expect names(current_order(grill(), out_of(["Prawn", "Peanuts"]), chosen)) == ["Grill", "Corn"]
}

test "an order follows its recipe when that's reordered, repriced or given a new part or rule" {
  chosen = replay(grill(), out_of([]), [step(["Skewers"], "Tofu")])
  var changed = grill()
  changed.parts[0].parts.reverse()
  changed.parts[0].parts[0].price = 45
  changed.parts.insert(0, choice("Rice", 1, 1, [food("Sticky", :plant, price: 7)]))
  order = current_order(changed, out_of([]), chosen)
  expect names(order) == ["Grill", "Tofu", "Corn"] and order?.total() == 200 + 45 + 25

  changed.parts[1] = choice("Skewers", 1, 1, changed.parts[1].parts)
  narrowed = current_order(changed, out_of([]), chosen) else panic("it can be made")
  expect names(narrowed) == ["Grill", "Tofu"]
  expect lost_picks(chosen else panic("it was made"), narrowed.picks)
    == [LostPick { path: [id_of("Skewers")], name: "Corn" }]
}

test "a pick replaces the last one, and brings its own choices" {
  order = replay(supper(), out_of([]), [step(["Main"], "Grill")]) else panic("it can be made")
  expect receipt(order).map(line => (line.depth, line.name, line.price))
    == [(0, "Supper", 300), (1, "Grill", 30), (2, "Squid", 10), (2, "Corn", 25)]
}

test "a step is passed over if its option has run out" {
  steps = [step(["Topping"], "Peanuts")]
  expect replay(grill(), out_of([]), steps)?.total() == 240
  expect replay(grill(), out_of(["Peanuts"]), steps)?.total() == 235
}

test "a choice that's in two places is answered in each by itself" {
  seasoning = choice("Seasoning", 1, 1, [food("Salt", :plant), food("Miso", :plant, price: 5)])
  soup = dish("Soup", 60, [sauce("Broth", [seasoning]), sauce("Dip", [seasoning])])
  order = replay(soup, out_of([]), [step(["Dip", "Seasoning"], "Miso")]) else panic("it's on")
  expect receipt(order).map(line => line.name) == ["Soup", "Salt", "Miso"]
}

test "whatever is pressed, the receipt adds up, and a ready order is a real one" (
  seed: u32,
  presses: List<(u8, u8)>,
) {
  for (recipe, terms) in random_days(seed) {
    order = after_presses(recipe, terms, presses) else continue
    expect receipt(order).sum(line => line.price) == order.total()
    is_answered = questions(recipe, order, terms).all(question => question.missing() == 0)
    expect is_ready(recipe, order, terms) == is_answered
    expect every_plate(recipe, terms.sold_out).any(plate => plate.order == order) == is_answered
  }
}

fn after_presses(recipe: Recipe, terms: Terms, presses: [(u8, u8)]) -> Order? {
  var order = try replay(recipe, terms, [])
  var steps = List<Step>()
  for (row, column) in presses {
    asked = questions(recipe, order, terms)
    if asked.is_empty() { break }
    question = asked[row % asked.size]
    answer = question.answers[column % question.answers.size]
    steps.push(Step { path: question.path, option: answer.id, is_picked: not answer.is_picked })
    order = replay(recipe, terms, steps) else panic("it could be made before")
  }

  order
}
