// Says by which choices a dish can be made to suit a guest's needs, whether she's vegetarian or
// vegan, and whatever allergens she avoids.
import ./order { Order, is_complete }
import ./recipe { Id, Recipe, Rule }
import ./terms { Aim, can_make, is_makeable, open_parts }
import ./cheapest { complete_can_be_made }
import ./wording { listed, rule_text }

// Every part that's on offer suits, all the way down.
pub spec fn has_no_pitfall(recipe: Recipe, aim: Aim) -> Bool {
  aim.wanted.needs.admit(recipe) and every part in recipe.parts {
    not is_makeable(part, aim.offered) or has_no_pitfall(part, aim)
  }
}

// Says whether the recipe suits whatever a guest picks.
pub fn always_suits(recipe: Recipe, aim: Aim) -> Bool {
  claim result == has_no_pitfall(recipe, aim)

  if not aim.wanted.needs.admit(recipe) { return false }
  for part in recipe.parts {
    if can_make(part, aim.offered) and not always_suits(part, aim) { return false }
  }

  true
}

pub proof fn any_order_suits(recipe: Recipe, order: Order, aim: Aim) {
  require has_no_pitfall(recipe, aim) and is_complete(recipe, order, aim.offered)
  claim is_complete(recipe, order, aim.wanted)

  prove every i in 0..order.picks.size {
    if order.picks[i] is some(pick) { is_complete(recipe.parts[i], pick, aim.wanted) }
  } by {
    if order.picks[i] is some(pick) {
      complete_can_be_made(recipe.parts[i], pick, aim.offered)
      any_order_suits(recipe.parts[i], pick, aim)
    }
  }
}

// A choice where the guest has to take care, and the options that she can have.
pub data Tip { choice: Id, label: Text, rule: Rule, options: List<SafeOption> }

// An option may have choices of its own, and so tips of its own.
pub data SafeOption { id: Id, name: Text, tips: List<Tip> }

// The choices that every order meets, and where some option on offer needs care.
pub spec fn risky_choices(recipe: Recipe, aim: Aim) -> [Recipe] {
  if has_no_pitfall(recipe, aim) { return [] }
  if recipe.is_choice() {
    [recipe]
  } else {
    recipe.parts.flat_map(part => risky_choices(part, aim))
  }
}

pub spec fn are_tips_for(given: [Tip], choices: [Recipe], aim: Aim) -> Bool {
  given.size == choices.size and every i in 0..given.size { is_tip_for(given[i], choices[i], aim) }
}

// The tip has the choice's name and rule, and just the options that can suit today.
pub spec fn is_tip_for(tip: Tip, choice: Recipe, aim: Aim) -> Bool {
  safe = choice.parts.filter(part => is_makeable(part, aim.wanted))
  tip.choice == choice.id
    and tip.label.ends_with(choice.name)
    and choice.kind == :choice(tip.rule)
    and tip.options.size == safe.size
    and every i in 0..safe.size { is_advice_for(tip.options[i], safe[i], aim) }
}

pub spec fn is_advice_for(option: SafeOption, recipe: Recipe, aim: Aim) -> Bool {
  option.id == recipe.id
    and option.name == recipe.name
    and are_tips_for(option.tips, risky_choices(recipe, aim), aim)
}

// Returns a tip for each choice that matters, in a recipe that can suit today.
// following.stet proves what a guest gets by keeping to them.
pub fn tips(recipe: Recipe, aim: Aim) -> List<Tip> {
  claim are_tips_for(result, risky_choices(recipe, aim), aim)

  if always_suits(recipe, aim) { return [] }
  if recipe.kind is :choice(rule) {
    safe = open_parts(recipe, aim.wanted)
    var options = List<SafeOption>()
    for option in safe { options.push(with_tips(option, aim)) }
    return [Tip { choice: recipe.id, label: recipe.name, rule, options }]
  }

  var found = List<Tip>()
  for at, part in recipe.parts {
    spec earlier = recipe.parts[..at].flat_map(it => risky_choices(it, aim))

    for done, tip in tips(part, aim) {
      invariant are_tips_for(found, earlier + risky_choices(part, aim)[..done], aim)

      found.push(Tip { ..tip, label: part.label_within(tip.label) })
    }
  }

  found
}

fn with_tips(option: Recipe, aim: Aim) -> SafeOption {
  claim is_advice_for(result, option, aim)

  SafeOption { id: option.id, name: option.name, tips: tips(option, aim) }
}

// Gives a text such as "Tofu or Som tam (Seasoning: Soy sauce)". A brief one has no brackets.
fn Tip.advice(self, is_brief: Bool) -> Text {
  // A list reads as one of them or as all of them, so any other number has to be spelled out.
  claim if 2 <= @rule.least < @options.size { result.starts_with("pick {@rule.least} ") }

  options = @options.map(option => if is_brief { option.name } else { option.text() })
  if @rule.least == 0 { return listed(options + ["none"], "or") }
  if @rule.least == 1 { return listed(options, "or") }
  if @rule.least == options.size { return listed(options, "and") }
  "{rule_text(@rule)} of {listed(options, "and")}"
}

pub fn Tip.text(self) -> Text { "{@label}: {@advice(is_brief: false)}" }

// This leaves out the options' own tips, so each option that has some needs its `own_line` too.
pub fn Tip.brief_line(self) -> Text { "{@label}: {@advice(is_brief: true)}." }

pub fn own_line(option: Str, given: [Tip]) -> Text { "{option} — {sentences(given)}" }

pub fn sentences(given: [Tip]) -> Text { given.map(tip => "{tip.text()}.").join(" ") }

fn SafeOption.text(self) -> Text {
  if @tips.is_empty() { @name } else { "{@name} ({@tips.map(tip => tip.text()).join("; ")})" }
}
