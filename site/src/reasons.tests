import random
import ./fixtures { avoiding, choice, curry, dish, food, grill, out_of, sauce, ticked }
import ./model { random_days }
import ./recipe { Kind }

test "a reason says where the missing thing goes" {
  expect why_not(curry(), out_of(["Coconut"])) == ["We're out of Coconut (in Coconut milk)."]
  expect why_not(curry(), out_of(["Curry"])) == ["We're out of Curry."]
}

test "each obstacle is named, since mending one wouldn't be enough" {
  expect why_not(curry(), out_of(["Coconut", "Chilli"]))
    == ["We're out of Coconut (in Coconut milk).", "Paste has no option today."]
}

test "a choice that's short says what's left" {
  expect why_not(grill(), out_of(["Corn"]).for_vegetarian())
    == ["Skewers needs 2 vegetarian options, and has only Tofu."]
}

test "a vegetarian is told what's hidden, and what isn't known" {
  jam = sauce("Jam", [food("Shrimp", :seafood)])
  soup = dish("Soup", 0, [sauce("Broth", [jam]), jam, food("Cube", :unchecked), sauce("Oil", [])])
  expect why_not(soup, out_of([]).for_vegetarian()) == [
    "Shrimp isn't vegetarian (in Jam, in Broth).",
    "Cube hasn't been checked.",
    "Oil has no ingredients listed.",
  ]
}

test "a dish that lists only a request is told apart from one that lists nothing" {
  larb = dish("Larb", 90, [food("Mild", :request)])
  expect why_not(larb, out_of([]).for_vegetarian()) == ["Larb has no fixed ingredients listed."]
}

test "there's a reason exactly when a recipe can't be made" (seed: u32, needs: Needs) {
  for (recipe, day) in random_days(seed) {
    terms = Terms { ..day, needs }
    expect why_not(recipe, terms).is_empty() == can_make(recipe, terms)
    expect why_unsuitable(recipe, terms).is_empty() == can_make(recipe, terms)
  }
}

test "a guest's reason goes down into a short choice, and names each sauce that a trouble is in" {
  expect why_unsuitable(curry(), avoiding([:soy])) == [
    "Allergens are unknown for Coconut (in Coconut milk).",
    "Paste has no suitable option today.",
    "Allergens are unknown for Chilli (in House paste and Jay paste).",
    "Allergens are unknown for Shrimp (in Kapi, in House paste).",
    "Allergens are unknown for Miso (in Jay paste).",
  ]
}

fn for_a_vegetarian(parts: List<Recipe>) -> Text {
  why_unsuitable(dish("Soup", 0, parts), Terms {}.for_vegetarian()).join(" ")
}

test "places read as nested only if each is inside the next" {
  pork = food("Pork", :meat)
  (jam, oil) = (sauce("Jam", [pork]), sauce("Oil", [pork]))
  broth = sauce("Broth", [jam])
  expect for_a_vegetarian([broth, jam]) == "Pork isn't vegetarian (in Jam, in Broth)."
  expect for_a_vegetarian([jam, broth]) == "Pork isn't vegetarian (in Jam, in Broth)."
  expect for_a_vegetarian([broth, oil, broth]) == "Pork isn't vegetarian (in Jam, Broth and Oil)."
  expect for_a_vegetarian([broth, sauce("Dip", [jam])])
    == "Pork isn't vegetarian (in Jam, Broth and Dip)."

  // The broth is met first, and it isn't inside the jam.
  expect for_a_vegetarian([sauce("Broth", [choice("Meat", 1, 1, [pork]), jam])])
    .ends_with("Pork isn't vegetarian (in Broth and Jam).")
}

test "what has it as a fixed part, and deeper too, is named with itself in a plain list" {
  pork = food("Pork", :meat)
  jam = sauce("Jam", [pork])
  expect for_a_vegetarian([sauce("Broth", [jam]), jam, pork])
    == "Pork isn't vegetarian (in Jam, Broth and Soup itself)."
  expect for_a_vegetarian([pork, sauce("Broth", [pork, jam])])
    == "Pork isn't vegetarian (in Jam, Broth itself and Soup itself)."

  // A sauce that's an option counts if it's named, which it is only when its choice is short.
  expect for_a_vegetarian([pork, choice("Dip", 1, 1, [jam])])
    == "Pork isn't vegetarian (in Jam and Soup itself). Dip has no vegetarian option today."
  expect for_a_vegetarian([pork, choice("Dip", 0, 1, [jam])]) == "Pork isn't vegetarian."

  namesake = Recipe { ..jam, name: "Soup" }
  expect for_a_vegetarian([namesake]) == "Pork isn't vegetarian (in Soup)."
  expect for_a_vegetarian([namesake, pork]) == "Pork isn't vegetarian (in Soup and Soup itself)."
}

fn without_lime(parts: List<Recipe>) -> List<Text> {
  why_not(dish("Supper", 0, parts), out_of(["Lime"]))
}

test "a shortage still gives only its first place, and whatever holds that and has it too" {
  lime = food("Lime", :plant)
  (dip, broth) = (sauce("Dip", [lime]), sauce("Broth", [lime]))
  squid = dish("Squid", 0, [lime, dip])
  expect without_lime([broth, dip]) == ["We're out of Lime (in Broth)."]
  expect without_lime([broth, squid]) == ["We're out of Lime (in Broth)."]
  expect without_lime([dip, squid]) == ["We're out of Lime (in Dip and Squid itself)."]
  expect without_lime([lime, broth, dip]) == ["We're out of Lime (in Broth and Supper itself)."]
}

test "a shortage names both a sauce and a dish that share a name, and a guest's reason just one" {
  namesake = Recipe { ..sauce("Soup", [food("Pork", :meat)]), id: 1 }
  set = dish("Supper", 0, [dish("Soup", 0, [namesake])])
  expect why_not(set, out_of(["Pork"])) == ["We're out of Pork (in Soup, in Soup)."]
  expect why_unsuitable(set, Terms {}.for_vegetarian()) == ["Pork isn't vegetarian (in Soup)."]
}

test "it names an option that has run out, and not one that's a draft" {
  draft = Recipe { ..dish("Larb", 0, []), is_draft: true }
  side = choice("Side", 1, 1, [food("Corn", :plant), food("Pork", :meat), draft])
  expect why_unsuitable(dish("Plate", 0, [side]), out_of(["Corn"]).for_vegetarian())
    == ["Side has no vegetarian option today.", "We're out of Corn.", "Pork isn't vegetarian."]
}

fn for_a_vegan_without_soy(recipe: Recipe) -> Text {
  why_unsuitable(recipe, Terms { needs: Needs { is_vegan: true, avoided: [:soy] } }).join(" ")
}

test for_a_vegan_without_soy {
  ticked("Tofu", :plant, [:gluten, :soy])    => "Tofu has soy."
  ticked("Noodles", :plant, [:egg, :gluten]) => "Noodles has egg, so it isn't vegan."
  ticked("Milk", :egg_or_dairy, [:dairy])    => "Milk isn't vegan."
  food("Pork", :meat)                        => "Pork isn't vegan."
  food("Cube", :unchecked)                   => "Cube hasn't been checked."
  food("Lime", :plant)                       => "Allergens are unknown for Lime."
  sauce("Oil", [])                           => "Oil has no ingredients listed, so its allergens are unknown."
}

test "a plant with fish ticked says why it isn't vegetarian" {
  expect why_not(ticked("Stock", :plant, [:fish, :egg]), Terms {}.for_vegetarian())
    == ["Stock has fish, so it isn't vegetarian."]
}

// Each holder has rice, and in any order some of the earlier ones and perhaps the culprit.
fn random_holders(seed: u32, culprit: Recipe) -> List<Recipe> {
  var rng = random.new(seed), holders = List<Recipe>()
  for at, kind in [Kind.sauce, :sauce, :sauce, :dish, :dish, :set] {
    var parts = (holders + [culprit]).filter(_ => rng.below(2) == 0)
    parts.push(ticked("Rice", :plant, []))
    rng.shuffle(edit parts)
    holders.push(Recipe { ..sauce("Place{at}", parts), kind })
  }

  holders
}

fn holds(outer: Recipe, inner: Recipe) -> Bool {
  outer.parts.any(part => part == inner or holds(part, inner))
}

test "whatever the trouble and the depth, itself marks just what has it and a named place too" (
  seed: u32,
) {
  (culprit, terms) = each(
    (ticked("Lime", :plant, []), out_of(["Lime"])),
    (sauce("Stock", [ticked("Salt", :plant, [])]), out_of(["Stock"])),
    (ticked("Pork", :meat, []), Terms {}.for_vegetarian()),
    (ticked("Tofu", :plant, [:soy]), avoiding([:soy])),
    (food("Cube", :plant), avoiding([:soy])),
  )
  holders = random_holders(seed, culprit)
  for asked in holders.filter(it => holds(it, culprit)) {
    within = holders.filter(it => it == asked or holds(asked, it))
    for reason in why_not(asked, terms) + why_unsuitable(asked, terms) {
      named = within.filter(it => reason.contains(it.name))
      expect named.all(it => holds(it, culprit))
      for it in within {
        expect reason.contains("{it.name} itself")
          == (it.parts.has(culprit) and named.any(place => holds(it, place)))
      }

      expect not (reason.contains("itself") and reason.contains(", in "))

      // Nobody may take it that what's asked for is fine once some sauces are left out.
      if asked.parts.has(culprit) and reason.contains("(in ") {
        expect reason.ends_with(" and {asked.name} itself).")
      }
    }
  }
}
