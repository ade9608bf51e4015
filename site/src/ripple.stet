// The screen that shows what has changed today, and why.
import icons { Icon }
import ./cafe
import ./effects { Outcome, effects }
import ./labels { swaps_on_menu }
import ./ripple_map { RippleMap }

live all = effects(cafe.menu, cafe.book)

live calm_text = if cafe.terms.sold_out.is_empty() {
  "Tap an ingredient to mark it sold out."
} else if cafe.menu.parts.any(
  section => section.parts.any(dish => not swaps_on_menu(dish, cafe.terms).is_empty())
) {
  "With stand-ins, everything is still on the menu."
} else {
  "What has run out changes nothing on the menu."
}

pub view Ripple() {
  <div class="stack">
    if not cafe.terms.sold_out.is_empty() { <RippleMap/> }
    if @all.is_empty() {
      <div class="empty">
        <Icon name={icons.waves}/>
        <h2>"The sea is calm"</h2>
        <p>{@calm_text}</p>
      </div>
    }
    <div class="outcomes">
      for outcome in Outcome.all {
        these = @all.filter(effect => effect.outcome == outcome)
        if these.is_empty() { continue }
        <section class="card {outcome.name}">
          <h2>{outcome.heading} " " <span class="badge {outcome.tone}">"{these.size}"</span></h2>
          <ul>
            for i, effect in these key i {
              <li><b>{effect.dish}</b> " " <span>{effect.detail}</span></li>
            }
          </ul>
        </section>
      }
    </div>
  </div>
}

// A line above the menu that counts the changes.
pub view Summary(on.open) {
  <div class="summary row" role="status">
    if @all.is_empty() {
      <span class="muted">{@calm_text} " Tap a dish to price an order."</span>
    } else {
      for outcome in Outcome.all {
        count = @all.count(effect => effect.outcome == outcome)
        if count > 0 {
          <span class="badge {outcome.tone}">"{count} {outcome.heading.lower_ascii()}"</span>
        }
      }
      <button class="link" on.click={on.open()}>"See why"</button>
    }
  </div>
}
