// The screen that shows what has changed today, and why.
import icons { Icon }
import ./cafe
import ./effects { Outcome, effects }
import ./new_allergens { count_dishes, new_allergens, what_it_brings }
import ./ripple_map { RippleMap }
import ./swaps { prints_any_swap }
import ./wording { listed }

live all = effects(cafe.menu, cafe.book)
live risky_swaps = new_allergens(cafe.menu, cafe.book)
live is_calm = @all.is_empty() and @risky_swaps.is_empty()

live calm_text = if cafe.terms.sold_out.is_empty() {
  "Tap an ingredient to mark it sold out."
} else if prints_any_swap(cafe.menu, cafe.terms) {
  "With stand-ins, everything is still on the menu."
} else {
  "What has run out changes nothing on the menu."
}

pub view Ripple() {
  live swap_rows = @risky_swaps.map(
    (swap, dishes) => (what_it_brings(swap, cafe.book), listed(dishes.values(), "and"))
  )

  <div class="stack">
    if not cafe.terms.sold_out.is_empty() { <RippleMap/> }
    if @is_calm {
      <div class="empty">
        <Icon name={icons.waves}/>
        <h2>"The sea is calm"</h2>
        <p>{@calm_text}</p>
      </div>
    }
    <div class="outcomes">
      <ListCard name="new-allergens" heading="New allergens" tone="danger" rows={@swap_rows}/>
      for outcome in Outcome.all {
        rows = @all.filter(it => it.outcome == outcome).map(it => (it.dish, it.detail))
        <ListCard name={outcome.name} heading={outcome.heading} tone={outcome.tone} rows={rows}/>
      }
    </div>
  </div>
}

// Each row has a subject, and what's said of it. A list with no rows isn't drawn.
view ListCard(name: Literal, heading: Str, tone: Literal, rows: List<(Text, Text)>) {
  if rows.is_empty() { return }
  <section class="card {name}">
    <h2>{heading} " " <span class="badge {tone}">"{rows.size}"</span></h2>
    <ul>
      for i, row in rows key i { <li><b>{row.0}</b> " " <span>{row.1}</span></li> }
    </ul>
  </section>
}

// A line above the menu that counts the changes.
pub view Summary(on.open) {
  <div class="summary row" role="status">
    if @is_calm {
      <span class="muted">{@calm_text} " Tap a dish to price an order."</span>
    } else {
      if not @risky_swaps.is_empty() {
        <b class="print-again danger">
          "{count_dishes(@risky_swaps).with_noun("dish", "dishes")} may have new allergens from "
          "stand-ins. Print the menu again."
        </b>
      }
      for outcome in Outcome.all {
        count = @all.count(effect => effect.outcome == outcome)
        if count > 0 {
          <span class="badge {outcome.tone}">"{count} {outcome.heading.lower_ascii()}"</span>
        }
      }
      <button class="link" on.click={on.open()}>"See why"</button>
    }
  </div>
}
