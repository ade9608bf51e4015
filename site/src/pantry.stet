// The panel where the owner marks what has run out.
import ./cafe
import ./shelves { Jar, shelves }

// How much of the shelves a phone shows. A wide screen has room for them beside the menu.
table Height | label: Str {
  folded     | "Fold away"
  short      | "Short"
  full       | "Full height"
}

var height = Height.short

pub view Pantry() {
  var search = ""
  live shown = shelves(cafe.book, @search)

  <aside class="pantry {@height.name}" aria-label="Pantry">
    <header class="row">
      <h2>"What has run out?"</h2>
      <button
        class="small end"
        disabled={cafe.terms.sold_out.is_empty()}
        on.click={cafe.change(:restock)}
      >
        "Restock all"
      </button>
    </header>
    <div class="segmented heights" role="group" aria-label="Size of the pantry">
      for it in Height.all {
        <button aria-pressed={@height == it} on.click={@height = it}>{it.label}</button>
      }
    </div>
    <input
      type="search"
      aria-label="Search the pantry"
      placeholder="Search the pantry"
      value={edit @search}
    />
    <div class="shelves">
      for shelf in @shown {
        <section>
          <h3>{shelf.label}</h3>
          <div class="jars">
            for jar in shelf.jars { <JarButton jar={jar}/> }
          </div>
        </section>
      }
      if @shown.is_empty() {
        <p class="muted">
          if @search.is_blank() {
            "The pantry is empty. Add ingredients in the recipe book."
          } else {
            "Nothing here is called that."
          }
        </p>
      }
    </div>
  </aside>
}

view JarButton(jar: Jar) {
  <button
    class="jar {jar.stock.name}"
    aria-pressed={jar.stock == :sold_out}
    aria-label="{jar.name} is sold out"
    on.click={cafe.change(:mark(jar.id, jar.stock != :sold_out))}
  >
    if not jar.emoji.is_empty() { <span class="emoji">{jar.emoji}</span> }
    <span class="name">{jar.name}</span>
    if jar.swap is some(swap) { <small>"using {swap.name}"</small> }
    if jar.stock == :draft { <small>"draft"</small> }
    if jar.stock == :blocked { <small>"can't make"</small> }
  </button>
}
