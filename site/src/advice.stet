// How to make something vegetarian, as the menu and an entry's form say it.
import ./recipe { Recipe }
import ./terms { Aim, Terms }
import ./tips { own_line, sentences, tips }

// A dish's advice runs on. A set's has a line for each choice, and one under that for each dish.
pub view Advice(recipe: Recipe, terms: Terms) {
  live given = tips(recipe, Aim.vegetarian(terms))

  if recipe.kind == :set {
    for i, tip in @given key i {
      " "
      <span class="tip">{tip.brief_line()}</span>
      for option in tip.options key option.id {
        if not option.tips.is_empty() {
          " " <span class="tip indented">{own_line(option.name, option.tips)}</span>
        }
      }
    }
  } else {
    " {sentences(@given)}"
  }
}
