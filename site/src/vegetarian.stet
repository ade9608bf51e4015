// Says by which choices a dish can be made vegetarian.
import ./order { Order, is_complete }
import ./recipe { Id, Recipe, Rule }
import ./terms { Terms, can_make, is_makeable, open_parts }
import ./cheapest { complete_can_be_made }
import ./wording { listed, rule_text }

// Every part that's on offer is vegetarian, all the way down.
pub spec fn has_no_pitfall(recipe: Recipe, terms: Terms) -> Bool {
  recipe.is_vegetarian_itself()
    and every part in recipe.parts { not is_makeable(part, terms) or has_no_pitfall(part, terms) }
}

// Says whether the recipe is vegetarian today whatever a guest picks.
pub fn is_always_vegetarian(recipe: Recipe, terms: Terms) -> Bool {
  claim result == has_no_pitfall(recipe, terms)

  if not recipe.is_vegetarian_itself() { return false }
  for part in recipe.parts {
    if can_make(part, terms) and not is_always_vegetarian(part, terms) { return false }
  }

  true
}

pub proof fn any_order_is_vegetarian(recipe: Recipe, order: Order, terms: Terms) {
  require has_no_pitfall(recipe, terms) and is_complete(recipe, order, terms)
  claim is_complete(recipe, order, terms.for_vegetarian())

  prove every i in 0..order.picks.size {
    if order.picks[i] is some(pick) { is_complete(recipe.parts[i], pick, terms.for_vegetarian()) }
  } by {
    if order.picks[i] is some(pick) {
      complete_can_be_made(recipe.parts[i], pick, terms)
      any_order_is_vegetarian(recipe.parts[i], pick, terms)
    }
  }
}

// A choice where a vegetarian has to take care, and the options that they can have.
pub data Tip { choice: Id, label: Text, rule: Rule, options: List<SafeOption> }

// An option may have choices of its own, and so tips of its own.
pub data SafeOption { id: Id, name: Text, tips: List<Tip> }

// The choices that every order meets, and where some option on offer needs care.
pub spec fn risky_choices(recipe: Recipe, terms: Terms) -> [Recipe] {
  if has_no_pitfall(recipe, terms) { return [] }
  if recipe.is_choice() {
    [recipe]
  } else {
    recipe.parts.flat_map(part => risky_choices(part, terms))
  }
}

pub spec fn are_tips_for(given: [Tip], choices: [Recipe], terms: Terms) -> Bool {
  given.size == choices.size
    and every i in 0..given.size { is_tip_for(given[i], choices[i], terms) }
}

// The tip has the choice's name and rule, and just the options that can be made vegetarian today.
pub spec fn is_tip_for(tip: Tip, choice: Recipe, terms: Terms) -> Bool {
  safe = choice.parts.filter(part => is_makeable(part, terms.for_vegetarian()))
  tip.choice == choice.id
    and tip.label.ends_with(choice.name)
    and choice.kind == :choice(tip.rule)
    and tip.options.size == safe.size
    and every i in 0..safe.size { is_advice_for(tip.options[i], safe[i], terms) }
}

pub spec fn is_advice_for(option: SafeOption, recipe: Recipe, terms: Terms) -> Bool {
  option.id == recipe.id
    and option.name == recipe.name
    and are_tips_for(option.tips, risky_choices(recipe, terms), terms)
}

// Returns a tip for each choice that matters, in a recipe that can be made vegetarian today.
// following.stet proves what a guest gets by keeping to them.
pub fn tips(recipe: Recipe, terms: Terms) -> List<Tip> {
  claim are_tips_for(result, risky_choices(recipe, terms), terms)

  if is_always_vegetarian(recipe, terms) { return [] }
  if recipe.kind is :choice(rule) {
    safe = open_parts(recipe, terms.for_vegetarian())
    var options = List<SafeOption>()
    for option in safe { options.push(with_tips(option, terms)) }
    return [Tip { choice: recipe.id, label: recipe.name, rule, options }]
  }

  var found = List<Tip>()
  for at, part in recipe.parts {
    spec earlier = recipe.parts[..at].flat_map(it => risky_choices(it, terms))

    for done, tip in tips(part, terms) {
      invariant are_tips_for(found, earlier + risky_choices(part, terms)[..done], terms)

      found.push(Tip { ..tip, label: part.label_within(tip.label) })
    }
  }

  found
}

pub fn with_tips(option: Recipe, terms: Terms) -> SafeOption {
  claim is_advice_for(result, option, terms)

  SafeOption { id: option.id, name: option.name, tips: tips(option, terms) }
}

// Gives a text such as "Tofu or Som tam (Seasoning: Soy sauce)". A brief one has no brackets.
fn Tip.advice(self, is_brief: Bool) -> Text {
  // A list reads as one of them or as all of them, so any other number has to be spelled out.
  claim if 2 <= @rule.least < @options.size { result.starts_with("pick {@rule.least} ") }

  options = @options.map(option => if is_brief { option.name } else { option.text() })
  if @rule.least == 0 { return listed(options + ["none"], "or") }
  if @rule.least == 1 { return listed(options, "or") }
  if @rule.least == options.size { return listed(options, "and") }
  "{rule_text(@rule)} of {listed(options, "and")}"
}

pub fn Tip.text(self) -> Text { "{@label}: {@advice(is_brief: false)}" }

// This leaves out the options' own tips, so each option that has some needs its `own_line` too.
pub fn Tip.brief_line(self) -> Text { "{@label}: {@advice(is_brief: true)}." }

pub fn SafeOption.own_line(self) -> Text { "{@name} — {sentences(@tips)}" }

pub fn sentences(given: [Tip]) -> Text { given.map(tip => "{tip.text()}.").join(" ") }

fn SafeOption.text(self) -> Text {
  if @tips.is_empty() { @name } else { "{@name} ({@tips.map(tip => tip.text()).join("; ")})" }
}
