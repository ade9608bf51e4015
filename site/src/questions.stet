// Spreads a nested order out into a list of questions, and into a receipt.
import ./listing { Listing, has_order, is_honest, listing }
import ./order { Order, cost, count_picks }
import ./reasons { why_unsuitable }
import ./recipe { Id, Recipe, Rule }
import ./terms { Terms }

// `depth` counts the picks that led to this question.
pub data Question {
  key path: List<Id>,
  label: Text,
  depth: Int,
  rule: Rule,
  picked: Size,
  answers: List<Answer>,
}

// `offer` is none if the option can't be had, and `reason` then says why.
pub data Answer { key id: Id, name: Text, is_picked: Bool, offer: Listing?, reason: Text }

pub fn Question.missing(self) -> Int { max(@rule.least - @picked, 0) }

// With room for just one, another pick replaces it. With more, it isn't clear which should go.
pub fn Question.is_full(self) -> Bool { @rule.most > 1 and @picked >= @rule.most }

// Whatever is offered has a complete order on these terms, at the price that's shown.
pub spec fn offers_honestly(answers: [Answer], terms: Terms) -> Bool {
  every answer in answers {
    if answer.offer is some(offer) { offer.recipe.id == answer.id and is_honest(offer, terms) }
  }
}

// Each choice is followed by those inside the options that have been picked for it.
pub fn questions(recipe: Recipe, order: Order, terms: Terms) -> List<Question> {
  claim every question in result { offers_honestly(question.answers, terms) }

  var found = List<Question>()
  if recipe.kind is :choice(rule) and recipe.parts.any(part => not part.is_draft) {
    var answers = List<Answer>()
    for at, option in recipe.parts {
      if not option.is_draft { answers.push(answer(option, order.picks[at], terms)) }
    }

    found.push(Question {
      path: [],
      label: recipe.name,
      depth: 0,
      rule,
      picked: count_picks(order.picks),
      answers,
    })
  }

  for at, part in recipe.parts {
    picked = order.picks[at] else continue
    for inner in questions(part, picked, terms) {
      found.push(Question {
        ..inner,
        path: [part.id] + inner.path,
        label: if recipe.is_choice() {
          "{part.name}, {inner.label}"
        } else {
          part.label_within(inner.label)
        },
        depth: inner.depth + if recipe.is_choice() { 1 } else { 0 },
      })
    }
  }

  found
}

fn answer(option: Recipe, picked: Order?, terms: Terms) -> Answer {
  claim (result.offer is not none) == has_order(option, terms)

  Answer {
    id: option.id,
    name: option.name,
    is_picked: picked is not none,
    offer: listing(option, terms),
    reason: why_unsuitable(option, terms).join(" "),
  }
}

pub data ReceiptLine { name: Text, depth: Int, price: Int }

// Lists the dishes and the picks. What they're always made of is left out, since it's never
// charged.
pub fn receipt(order: Order) -> List<ReceiptLine> {
  claim result.sum(line => line.price) == cost(order)

  var lines: List<ReceiptLine> = [ReceiptLine { name: order.name, depth: 0, price: order.price }]
  add_parts(order, 1, edit lines)
  lines
}

fn add_parts(order: Order, depth: Int, edit lines: List<ReceiptLine>) {
  claim lines.sum(line => line.price)
    == (old lines).sum(line => line.price) + cost(order) - order.price

  for pick in order.picks {
    part = pick else continue
    is_shown = order.kind is :choice(_) or part.kind == :dish or part.price > 0
    if is_shown {
      lines.push(ReceiptLine { name: part.name, depth, price: part.price })
    }

    add_parts(part, if is_shown { depth + 1 } else { depth }, edit lines)
  }
}
