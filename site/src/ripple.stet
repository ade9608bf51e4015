// The screen that shows what has changed today, and why.
import icons { Icon }
import ./cafe
import ./effects { Outcome, effects }
import ./ripple_map { RippleMap }

live all = effects(cafe.menu, cafe.terms)

pub view Ripple() {
  <div class="stack">
    if not cafe.terms.sold_out.is_empty() { <RippleMap/> }
    if @all.is_empty() {
      <div class="empty">
        <Icon name={icons.waves}/>
        <h2>"The sea is calm"</h2>
        <p>{calm_text(cafe.terms.sold_out.size)}</p>
      </div>
    }
    <div class="outcomes">
      for outcome in Outcome.all {
        these = @all.filter(effect => effect.outcome == outcome)
        if these.is_empty() { continue }
        <section class="card {outcome.name}">
          <h2>{outcome.heading} " " <span class="badge {outcome.tone}">"{these.size}"</span></h2>
          <ul>
            for i, effect in these key i {
              <li><b>{effect.dish}</b> " " <span>{effect.detail}</span></li>
            }
          </ul>
        </section>
      }
    </div>
  </div>
}

// A line above the menu that counts the changes.
pub view Summary(on.open) {
  <div class="summary row" role="status">
    if @all.is_empty() {
      <span class="muted">
        {calm_text(cafe.terms.sold_out.size)} " Tap a dish to price an order."
      </span>
    } else {
      for outcome in Outcome.all {
        count = @all.count(effect => effect.outcome == outcome)
        if count > 0 {
          <span class="badge {outcome.tone}">"{count} {outcome.heading.lower_ascii()}"</span>
        }
      }
      <button class="link" on.click={on.open()}>"See why"</button>
    }
  </div>
}

fn calm_text(sold_out: Int) -> Str {
  if sold_out == 0 {
    "Tap an ingredient to mark it sold out."
  } else {
    "What has run out changes nothing on the menu."
  }
}
