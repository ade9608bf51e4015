// Shows the order behind a starting price, and lets someone change its picks.
import icons { Icon }
import widgets/dialog
import ./cafe
import ./needs { Needs }
import ./needs_picker { NeedsPicker }
import ./order { Order }
import ./order_allergens { order_allergens }
import ./picking { Step, TakenOut, carry_over, current_order, is_ready, take_step, taken_out }
import ./questions { Answer, Question, questions, receipt }
import ./reasons { why_unsuitable }
import ./recipe { Recipe }
import ./swaps { swaps_in_order }
import ./terms { Terms, can_make }
import ./wording { baht, listed, rule_text }

pub view OrderDialog(recipe: Recipe, starts_with: Needs, on.close) {
  var needs = copy starts_with
  var chosen: Order? = none
  var lost: List<TakenOut> = []
  live terms = Terms { ..cafe.terms, needs: @needs }
  live order = current_order(recipe, @terms, @chosen)
  live newly_lost = if @chosen is some(hers) {
    taken_out(recipe, hers, @terms)
  } else {
    List<TakenOut>()
  }

  // What has been taken out stays out, even if it's restocked or the need is dropped, until the
  // guest picks it again.
  task take_out_what_has_gone {
    run while not @newly_lost.is_empty()

    hers = copy (@chosen else return)
    @lost += @newly_lost
    @chosen = carry_over(recipe, hers.picks, @terms)
  }

  fn press(step: Step) {
    var changed = copy (@order else return)
    take_step(recipe, edit changed, @terms, step)
    @chosen = changed
    @lost.retain(it => not it.pick.path.starts_with(step.path))
  }

  fn start_over() {
    @chosen = none
    @lost = []
  }

  <dialog.Dialog class="ordering" aria-label={recipe.name} on.close={on.close()}>
    <header class="row">
      <h2>{recipe.name}</h2>
      <button class="ghost icon end" aria-label="Close" on.click={on.close()}>
        <Icon name={icons.x}/>
      </button>
    </header>
    <NeedsPicker
      needs={edit @needs}
      vegetarian_label="Make it vegetarian"
      vegan_label="Make it vegan"
    />
    if @order is some(order) {
      asked = questions(recipe, order, @terms)
      <div class="body">
        <div class="questions">
          if asked.is_empty() {
            <p class="muted">"It comes just as it is, with nothing to pick."</p>
          }
          for question in asked {
            // A form keeps its radio buttons apart from the other questions'.
            <form>
              <Choice question={question} on.step={press(value)} on.keep={@chosen = @order}/>
            </form>
          }
        </div>
        <aside class="receipt">
          <h3>
            if @chosen is none { "The starting price buys" } else { "Your order" }
          </h3>
          <Receipt order={order}/>
          <Verdict recipe={recipe} order={order} terms={@terms} asked={asked} lost={@lost}/>
          // An unfinished order's list could be taken for the whole of it.
          if is_ready(recipe, order, @terms) { <AllergenList recipe={recipe} order={order}/> }
          if @chosen is not none {
            <button class="link" on.click={start_over()}>"Back to the cheapest"</button>
          }
        </aside>
      </div>
    } else {
      <div class="alert warning obstacles">
        <b>
          if @needs.is_just_vegetarian() {
            "This can't be made vegetarian today."
          } else if can_make(recipe, cafe.terms) {
            "{recipe.name} can't be made for this guest."
          } else {
            "This can't be made today."
          }
        </b>
        for i, reason in why_unsuitable(recipe, @terms) key i { <p>{reason}</p> }
        <LostPicks lost={@lost}/>
      </div>
    }
  </dialog.Dialog>
}

// `on.keep` hears a press on an option that's already picked, which makes the order hers as it is.
view Choice(question: Question, on.step: Step, on.keep) {
  <fieldset
    style.margin-inline-start="{min(question.depth, 4)}rem"
    class.inner={question.depth > 0}
  >
    <legend>{question.label} <small>" {rule_text(question.rule)}"</small></legend>
    <div class="answers">
      for answer in question.answers {
        <label class="answer" class.gone={answer.offer is none}>
          <Tick question={question} answer={answer} on.step={on.step(value)} on.keep={on.keep()}/>
          <AnswerText answer={answer}/>
        </label>
      }
    </div>
    if question.is_full()
        and question.answers.any(it => it.offer is not none and not it.is_picked) {
      <small class="hint">"Untick one to swap it for another."</small>
    }
  </fieldset>
}

view Tick(question: Question, answer: Answer, on.step: Step, on.keep) {
  live label = "{question.label}: {answer.name}"
  live step = Step { path: question.path, option: answer.id, is_picked: not answer.is_picked }

  // A radio button that's on sends no change when it's pressed, and for a key no click either.
  fn press_key(key: Str) {
    if answer.is_picked and key is " " | "Enter" { on.keep() }
  }

  if question.rule.least == 1 and question.rule.most == 1 {
    <input
      type="radio"
      name="pick"
      aria-label={@label}
      checked={answer.is_picked}
      disabled={answer.offer is none}
      on.click={if answer.is_picked { on.keep() }}
      on.keydown={press_key(event.key)}
      on.change={on.step(@step)}
    />
  } else {
    <input
      type="checkbox"
      aria-label={@label}
      checked={answer.is_picked}
      disabled={answer.offer is none or question.is_full() and not answer.is_picked}
      on.keydown={press_key(event.key)}
      on.change={on.step(@step)}
    />
  }
}

view AnswerText(answer: Answer) {
  <span class="name">{answer.name}</span>
  if answer.offer is some(offer) {
    if offer.vegetarian == :always {
      <span class="leaf" title="Vegetarian"><Icon name={icons.leaf}/></span>
    }
    if offer.price > 0 { <span class="extra">"+{baht(offer.price)}"</span> }
  } else {
    <small>{answer.reason}</small>
  }
}

view Receipt(order: Order) {
  <ul>
    for i, line in receipt(order) key i {
      <li style.padding-inline-start="{min(line.depth, 4) * 12}px">
        <span>{line.name}</span>
        if line.price > 0 or line.depth == 0 { " " <span>{baht(line.price)}</span> }
      </li>
    }
  </ul>
}

// An unfinished order gets no total, since that would be a price that nobody can have.
view Verdict(
  recipe: Recipe,
  order: Order,
  terms: Terms,
  asked: List<Question>,
  lost: List<TakenOut>,
) {
  <div class="verdict" role="status">
    <LostPicks lost={lost}/>
    for swap in swaps_in_order(recipe, order) key swap { <p class="swap">{swap.sentence()}</p> }
    if is_ready(recipe, order, terms) {
      <p class="total"><span>"Total"</span> " " <span>{baht(order.total())}</span></p>
      if is_ready(recipe, order, terms.for_vegetarian()) {
        <p class="diet success">
          <Icon name={icons.leaf}/>
          if terms.needs.is_vegan { "Vegan" } else { "Vegetarian" }
        </p>
      } else {
        <p class="diet muted">"Not vegetarian"</p>
      }
    }
    for question in asked if question.missing() > 0 {
      <p class="missing warning">"Pick {question.missing()} more for {question.label}."</p>
    }
  </div>
}

view AllergenList(recipe: Recipe, order: Order) {
  live found = order_allergens(recipe, order)

  <section class="order-allergens">
    <h3>"Allergens"</h3>
    if @found.is_empty() { <div>"None of the nine, though traces are possible."</div> }
    for it in @found.known {
      <div><b>{it.allergen.label}</b> " from {listed(it.from, "and")}"</div>
    }
    if not @found.unknown_for.is_empty() {
      <div class="warning"><b>"unknown"</b> " for {listed(@found.unknown_for, "and")}"</div>
    }
  </section>
}

// Two dishes in a set may lose the same thing, which is said once.
view LostPicks(lost: List<TakenOut>) {
  for sentence in Set.of(lost.map(it => it.sentence())) { <p class="lost danger">{sentence}</p> }
}
