// Today's menu, as it's shown and printed.
import icons { Icon }
import locale
import ./advice { Advice }
import ./allergens { Allergen }
import ./book { menu_id }
import ./cafe
import ./card { Section, ShownChoice }
import ./labels { Labels, labels }
import ./left_out { left_out }
import ./listing { Listing }
import ./needs { Needs }
import ./needs_picker { NeedsPicker }
import ./order_dialog { OrderDialog }
import ./recipe { Id, Recipe }
import ./swaps { swaps_on_menu }
import ./terms { Terms }
import ./tips { own_line }
import ./wording { allergen_list, baht, listed, rule_text }

// A dish may be in several sections, at different prices.
data DishInSection { section: Id, dish: Id }

fn find(menu: Recipe, wanted: DishInSection) -> Recipe? {
  section = try menu.parts.first_where(it => it.id == wanted.section)
  section.parts.first_where(it => it.id == wanted.dish)
}

// These outlast a visit to the recipe book, where a guest's question may send the owner.
var needs = Needs {}

// `children` goes at the start of the toolbar.
pub view TodaysMenu(children: view()) {
  var opened: DishInSection? = none
  live terms = Terms { ..cafe.terms, needs: @needs }
  live drafts = cafe.book.draft_names()
  live open_dish = if @opened is some(it) { find(cafe.menu, it) } else { none }

  // A dish that has been taken out may come back, and shouldn't then open by itself.
  task forget_what_has_gone {
    run while @opened is not none and @open_dish is none

    @opened = none
  }

  <div class="row toolbar">
    children()
    <button class="primary" on.click={Window.print()}>
      <Icon name={icons.printer}/>"Print"
    </button>
  </div>
  <div class="guest">
    <NeedsPicker needs={edit @needs} vegetarian_label="Vegetarian menu" vegan_label="Vegan menu"/>
  </div>
  if not @drafts.is_empty() {
    <p class="drafts warning">"Not ready, so not on the menu: {listed(@drafts, "and")}."</p>
  }
  <Paper terms={@terms} on.open={@opened = value}/>
  <LeftOutList terms={@terms}/>
  if @open_dish is some(recipe) {
    <OrderDialog recipe={recipe} starts_with={@needs} on.close={@opened = none}/>
  }
}

view LeftOutList(terms: Terms) {
  live dishes = left_out(cafe.menu, terms)

  if not @dishes.is_empty() {
    <aside class="card left-out" aria-label="Dishes that can't suit">
      <h2>"On today, but not for this guest"</h2>
      <dl>
        for id, dish in @dishes key id {
          <dt>{dish.name}</dt>
          <dd>{dish.reasons.join(" ")}</dd>
        }
      </dl>
    </aside>
  }
}

view Paper(terms: Terms, on.open: DishInSection) {
  live sections = card.sections(cafe.menu, terms)
  live on_menu = card.printed_ids(@sections)

  <article class="paper">
    <Masthead title={terms.needs.menu_title()}/>
    if @sections.is_empty() { <p class="nothing">"There's nothing to order today."</p> }
    <div class="sections">
      for section in @sections {
        <MenuSection
          section={section}
          terms={terms}
          on_menu={@on_menu}
          on.open={on.open(DishInSection { section: section.id, dish: value })}
        />
      }
    </div>
    <footer>
      <p>
        "Every starting price is for a complete order that we can make today. Dishes in a set come "
        "with their own choices and extras."
        if not terms.needs.is_vegan { " Our vegetarian food may have egg or dairy." }
      </p>
      <p>
        "The allergens that we label are {allergen_list(Allergen.all)}. "
        "Traces of any of them are possible in every dish."
      </p>
    </footer>
  </article>
}

view Masthead(title: Str) {
  var day = locale.local_date(Clock.now())
  live heading = cafe.book.entry(menu_id)

  // The page may be left open at the counter overnight.
  task follow_date {
    loop {
      await sleep(1m)
      @day = locale.local_date(Clock.now())
    }
  }

  <header>
    <svg class="sunset" viewBox="0 0 120 44" aria-hidden="true">
      <path class="sun" d="M38 26a22 22 0 0 1 44 0z"/>
      <path class="wave" d="M6 31q6.75-5 13.5 0t13.5 0 13.5 0 13.5 0 13.5 0 13.5 0 13.5 0 13.5 0"/>
      <path class="wave" d="M33 39q6.75-5 13.5 0t13.5 0 13.5 0 13.5 0"/>
    </svg>
    <h1>{@heading.name}</h1>
    <p>{@heading.note}</p>
    <p class="date">
      {title}
      if @day is some(day) { " for {locale.date(day, :full)}" }
    </p>
  </header>
}

view MenuSection(section: Section, terms: Terms, on_menu: Set<Id>, on.open: Id) {
  live note = cafe.book.entries.get(section.id)?.note else ""

  <section>
    <h2>{section.name}</h2>
    if not @note.is_blank() { <p class="note">{@note}</p> }
    <div class="dishes">
      for listing in section.listings key listing.recipe.id {
        <Dish
          listing={listing}
          terms={terms}
          on_menu={on_menu}
          on.open={on.open(listing.recipe.id)}
        />
      }
    </div>
  </section>
}

view Dish(listing: Listing, terms: Terms, on_menu: Set<Id>, on.open) {
  live recipe = listing.recipe
  live entry = cafe.book.entries.get(@recipe.id)

  <div class="dish" data-dish={@recipe.name}>
    <div class="title">
      <span class="emoji" aria-hidden="true">{@entry?.emoji else ""}</span>
      <h3><button class="plain" on.click={on.open()}>{@recipe.name}</button></h3>
      <span class="price">
        if card.price_varies(listing, terms) { <small>"from "</small> }
        {baht(listing.price)}
      </span>
    </div>
    <p class="note">
      <span>{@entry?.note else ""}</span>
      if card.base_note(listing) is some(base) { <span class="base">{base}</span> }
    </p>
    for swap in swaps_on_menu(@recipe, terms) key swap { <p class="swap">{swap.sentence()}</p> }
    if card.included(@recipe) is some(included) { <p class="included">{included}</p> }
    for i, choice in card.shown_choices(@recipe, terms, on_menu) key i {
      <ChoiceLine choice={choice}/>
    }
    if card.has_extras_in_dishes(@recipe, terms) {
      <p class="extras-note">"Picks that cost more in a dish are extra in this set too."</p>
    }
    <AllergenLabels found={labels(@recipe, terms)}/>
    if not terms.needs.has_diet() { <VegetarianLine listing={listing} terms={terms}/> }
  </div>
}

view ChoiceLine(choice: ShownChoice, prefix: Str = "") {
  <p class="choice">
    <b>"{prefix}{choice.label}"</b>
    <small>" {rule_text(choice.rule)}"</small>
    for at, option in choice.options key at {
      " "
      <span class="option">
        {option.name}
        if option.extra > 0 { <span class="extra">" +{option.extra.with_commas()}"</span> }
        if at + 1 < choice.options.size { " ·" }
      </span>
    }
  </p>
  for at, option in choice.options key at {
    if not option.tips.is_empty() {
      <p class="within advice">{own_line(option.name, option.tips)}</p>
    }
    if option.choices.is_empty() { continue }
    <div class="within">
      for i, inner in option.choices key i {
        <ChoiceLine choice={inner} prefix="{option.name}, "/>
      }
    </div>
  }
}

view AllergenLabels(found: Labels) {
  if not found.contains.is_empty() {
    <p class="allergens"><b>"Contains"</b> " {allergen_list(found.contains)}"</p>
  }
  if not found.depends.is_empty() {
    <p class="allergens"><b>"Depending on your picks:"</b> " {allergen_list(found.depends)}"</p>
  }
  if found.has_unknown { <p class="allergens"><b>"Ask us about allergens"</b></p> }
}

view VegetarianLine(listing: Listing, terms: Terms) {
  match listing.vegetarian {
    :no => {}
    :always => <p class="vegetarian"><Icon name={icons.leaf}/><b>"Vegetarian"</b></p>
    :by_choice(price) => <p class="vegetarian">
      <Icon name={icons.leaf}/>
      <span>
        <b>"Vegetarian from {baht(price)}."</b>
        <Advice recipe={listing.recipe} terms={terms}/>
      </span>
    </p>
  }
}
