// The form for one entry in the recipe book. Each field is saved as it's left.
import icons { Icon }
import ./advice { Advice }
import ./allergens { Allergen, has_tick, says_none }
import ./book { Entry, Line, menu_id }
import ./cafe
import ./kinds { can_be_swapped, is_dish_or_set, noun }
import ./lines_form { LinesForm }
import ./listing { vegetarian_label }
import ./numbering { numbered }
import ./outline { path_to }
import ./reasons { why_not }
import ./recipe { Id, Rule, Source }
import ./steady
import ./suggestions { possible_stand_ins }
import ./wording { rule_text }

pub view EntryForm(id: Id, entry: Entry, path: Str, on.go: Text) {
  live is_heading = entry.kind is :menu | :section

  <section class="card stack">
    <div class="fields">
      <label class="name">
        "Name of the {if entry.kind == :menu { "café" } else { noun(entry.kind) }}"
        <input value={entry.name} on.change={cafe.change(:rename(id, value))}/>
      </label>
      if not @is_heading and entry.kind is not :choice(_) {
        <label class="emoji">
          "Emoji"
          <input maxlength="8" value={entry.emoji} on.change={cafe.change(:set_emoji(id, value))}/>
        </label>
      }
    </div>
    if entry.kind is :choice(rule) {
      <RuleFields rule={rule} on.change={cafe.change(:set_rule(id, value))}>
        <RuleAsPrinted id={id}/>
      </RuleFields>
    } else {
      <label>
        "Description"
        <input value={entry.note} on.change={cafe.change(:set_note(id, value))}/>
      </label>
    }
    if entry.kind is :ingredient(source) {
      <label>
        "What is it?"
        <select value={source} on.change={cafe.change(:set_source(id, value))}>
          for it in Source.all {
            <option value={it.name}>
              "{it.label} ({if it.is_vegetarian { "" } else { "not " }}vegetarian)"
            </option>
          }
        </select>
      </label>
      <AllergenFields id={id} entry={entry}/>
    }
    if can_be_swapped(entry.kind) { <StandInField id={id} stand_in={entry.stand_in}/> }
    if is_dish_or_set(entry.kind) { <SaleFields id={id} is_ready={entry.is_ready}/> }
    if not @is_heading { <Today id={id}/> }
  </section>
  if entry.kind is not :ingredient(_) {
    <LinesForm id={id} entry={entry} on.open={on.go("{path}/{value}")}/>
  }
  if id != menu_id { <Uses id={id} on.go={on.go(value)}/> }
}

view AllergenFields(id: Id, entry: Entry) {
  // A request with no tick has none, so there's nothing for that box to be unticked to.
  live is_plain_request =
    entry.kind == :ingredient(:request) and (entry.allergens else []).is_empty()

  <fieldset class="allergens">
    <legend>"Allergens"</legend>
    for allergen in Allergen.all {
      <label>
        <input
          type="checkbox"
          checked={has_tick(entry.allergens, allergen)}
          on.change={cafe.change(:tick(id, allergen, checked))}
        />
        {allergen.label}
      </label>
    }
    <label>
      <input
        type="checkbox"
        checked={says_none(entry.allergens) or @is_plain_request}
        disabled={@is_plain_request}
        on.change={cafe.change(:tick(id, none, checked))}
      />
      "None of these"
    </label>
    if entry.is_unknown() {
      <p class="warning">"Its allergens are unknown, so it may have any of them."</p>
    }
  </fieldset>
}

view StandInField(id: Id, stand_in: Id?) {
  live chosen = if stand_in is some(other) { "{other}" } else { "" }

  <label class="stand-in">
    "Stand-in"
    <select value={@chosen} on.change={cafe.change(:set_stand_in(id, value.to_int()))}>
      <option value="">"None"</option>
      for it in possible_stand_ins(cafe.book, id) { <option value="{it.id}">{it.name}</option> }
    </select>
  </label>
}

view SaleFields(id: Id, is_ready: Bool) {
  <div class="fields">
    for user in cafe.book.users(id) {
      section = cafe.book.entries.get(user) else continue
      line = section.lines.first_where(it => it.part == id) else continue
      if section.kind != :section { continue }
      <label class="price">
        "Price in {section.name}"
        <input
          inputmode="numeric"
          value={line.price}
          on.change={cafe.change(:set_price(user, id, value))}
        />
      </label>
    }
    <label class="ready">
      <input
        type="checkbox"
        role="switch"
        checked={is_ready}
        on.change={cafe.change(:set_ready(id, checked))}
      />
      "Ready"
    </label>
  </div>
}

type AtLeastOne = Size where it >= 1, "A guest has to be allowed at least one."

// Each field takes the other along with it, so that the rule can always be met in principle.
// `children` goes beside them.
view RuleFields(rule: Rule, children: view(), on.change: Rule) {
  live most: AtLeastOne = rule.most

  <div class="fields">
    <label>
      "Pick at least"
      <input
        type="number"
        min="0"
        value={rule.least}
        on.change={on.change(Rule { least: value, most: max(rule.most, value) })}
      />
    </label>
    <label>
      "Pick at most"
      <input
        type="number"
        min="1"
        value={@most}
        on.change={on.change(Rule { least: min(rule.least, value), most: value })}
      />
    </label>
    children()
  </div>
}

// This reads the steady book, and not the fields' rule, since longer words could wrap and move
// whatever is being pressed.
view RuleAsPrinted(id: Id) {
  if steady.book.entries.get(id)?.kind is some(:choice(rule)) {
    <p class="rule muted">"The menu says “{rule_text(rule)}”."</p>
  }
}

// Says whether the entry can be made today, and made vegetarian, so a gap shows while it's edited.
view Today(id: Id) {
  live recipe = numbered(steady.book.write_out(Line { part: id }))
  live obstacles = why_not(@recipe, cafe.terms)

  <div class="today" role="status">
    if not @obstacles.is_empty() {
      <p class="danger">
        <Icon name={icons.circle_x}/>"Not available today. {@obstacles.join(" ")}"
      </p>
    } else {
      <p><Icon name={icons.circle_check}/>"Available today."</p>
      match vegetarian_label(@recipe, cafe.terms) {
        :always => <p class="success"><Icon name={icons.leaf}/>"Vegetarian."</p>
        :by_choice(_) => <p class="success">
          <Icon name={icons.leaf}/>
          <span>"Can be vegetarian."<Advice recipe={@recipe} terms={cafe.terms}/></span>
        </p>
        :no => <p class="muted">
          <Icon name={icons.info}/>
          "No vegetarian version. {why_not(@recipe, cafe.terms.for_vegetarian()).join(" ")}"
        </p>
      }
    }
  </div>
}

view Uses(id: Id, on.go: Text) {
  live users = cafe.book.users(id)
  live stands_in_for = cafe.book.stands_in_for(id)

  <section class="card row uses">
    if @users.is_empty() and @stands_in_for.is_empty() {
      <span class="muted">"Nothing uses this, so it isn't on the menu."</span>
      <button class="danger end" on.click={cafe.change(:delete(id))}>"Delete for good"</button>
    } else {
      <Links label="Used in" ids={@users} on.go={on.go(value)}/>
      if @users.size > 1 { <span class="muted">"A change here shows in each."</span> }
      <Links label="Stands in for" ids={@stands_in_for} on.go={on.go(value)}/>
    }
  </section>
}

view Links(label: Str, ids: List<Id>, on.go: Text) {
  if not ids.is_empty() { <span class="muted">{label}</span> }
  for id in ids {
    <button class="small" on.click={on.go(path_to(cafe.book, id))}>
      {cafe.book.entries.get(id)?.name else ""}
    </button>
  }
}
