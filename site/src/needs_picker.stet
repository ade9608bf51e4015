// The switches and ticks for a guest's needs, above the menu and in an order's dialog.
import icons { Icon }
import ./allergens { Allergen, with_tick }
import ./needs { Needs }

pub view NeedsPicker(edit needs: Needs, vegetarian_label: Str, vegan_label: Str) {
  // This only matters on a phone. A wide screen has room for them all.
  var is_open = false

  <div class="needs" class.open={@is_open} role="group" aria-label="Guest's needs">
    <button class="fold" aria-expanded={@is_open} on.click={@is_open = not @is_open}>
      <span>"Needs: {@needs.summary()}"</span>
      <Icon name={icons.chevron_down}/>
    </button>
    <div class="boxes diets">
      <label>
        <input type="checkbox" role="switch" checked={edit @needs.is_vegetarian}/>
        {vegetarian_label}
      </label>
      <label>
        <input type="checkbox" role="switch" checked={edit @needs.is_vegan}/>
        {vegan_label}
      </label>
    </div>
    <button class="small clear" disabled={@needs.is_empty()} on.click={@needs = Needs {}}>
      "Clear needs"
    </button>
    <div class="boxes avoided">
      <b>"Avoid"</b>
      for allergen in Allergen.all {
        <label>
          <input
            type="checkbox"
            aria-label="Avoid {allergen.label}"
            checked={@needs.avoided.has(allergen)}
            on.change={@needs.avoided = with_tick(@needs.avoided, allergen, checked)}
          />
          {allergen.label}
        </label>
      }
    </div>
  </div>
}
