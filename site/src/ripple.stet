// The screen that shows what has changed today, and why.
import icons { Icon }
import ./cafe
import ./effects { Outcome, effects }
import ./new_allergens { count_dishes, new_allergens, what_it_brings }
import ./ripple_map { RippleMap }
import ./swaps { swaps_on_menu }
import ./wording { listed }

live all = effects(cafe.menu, cafe.book)
live risky_swaps = new_allergens(cafe.menu, cafe.book)
live is_calm = @all.is_empty() and @risky_swaps.is_empty()

live calm_text = if cafe.terms.sold_out.is_empty() {
  "Tap an ingredient to mark it sold out."
} else if cafe.menu.parts.any(
  section => section.parts.any(dish => not swaps_on_menu(dish, cafe.terms).is_empty())
) {
  "With stand-ins, everything is still on the menu."
} else {
  "What has run out changes nothing on the menu."
}

pub view Ripple() {
  <div class="stack">
    if not cafe.terms.sold_out.is_empty() { <RippleMap/> }
    if @is_calm {
      <div class="empty">
        <Icon name={icons.waves}/>
        <h2>"The sea is calm"</h2>
        <p>{@calm_text}</p>
      </div>
    }
    <div class="outcomes">
      if not @risky_swaps.is_empty() { <NewAllergensList/> }
      for outcome in Outcome.all {
        these = @all.filter(effect => effect.outcome == outcome)
        if these.is_empty() { continue }
        <section class="card {outcome.name}">
          <h2>{outcome.heading} " " <span class="badge {outcome.tone}">"{these.size}"</span></h2>
          <ul>
            for i, effect in these key i {
              <li><b>{effect.dish}</b> " " <span>{effect.detail}</span></li>
            }
          </ul>
        </section>
      }
    </div>
  </div>
}

view NewAllergensList() {
  <section class="card new-allergens">
    <h2>"New allergens " <span class="badge danger">"{@risky_swaps.size}"</span></h2>
    <ul>
      for swap, dishes in @risky_swaps key swap {
        <li>
          <b>{what_it_brings(swap, cafe.book)}</b> " " <span>{listed(dishes.values(), "and")}</span>
        </li>
      }
    </ul>
  </section>
}

// A line above the menu that counts the changes.
pub view Summary(on.open) {
  <div class="summary row" role="status">
    if @is_calm {
      <span class="muted">{@calm_text} " Tap a dish to price an order."</span>
    } else {
      if not @risky_swaps.is_empty() {
        <b class="print-again danger">
          "{count_dishes(@risky_swaps).with_noun("dish", "dishes")} may have new allergens from "
          "stand-ins. Print the menu again."
        </b>
      }
      for outcome in Outcome.all {
        count = @all.count(effect => effect.outcome == outcome)
        if count > 0 {
          <span class="badge {outcome.tone}">"{count} {outcome.heading.lower_ascii()}"</span>
        }
      }
      <button class="link" on.click={on.open()}>"See why"</button>
    }
  </div>
}
