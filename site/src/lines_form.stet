// The list of what an entry holds, where parts are added, priced, moved and taken out.
import icons { Icon }
import extra/sortable { Sortable }
import widgets/combobox
import ./book { Entry, Line }
import ./cafe
import ./kinds { charges_for_parts }
import ./outline { kind_text }
import ./recipe { Id, Kind }
import ./suggestions { Suggestion, suggestions }
import ./terms { can_make }

table heading(kind: Kind) -> (Str, Str) {
  :menu      => ("Sections", "Add a section, such as Breakfast")
  :section   => ("Sets and dishes", "Add a dish or a set")
  :set       => ("Comes with", "Add a dish or a choice")
  :choice(_) => ("Options", "Add an ingredient, a sauce or a dish")
  else       => ("Made with", "Add an ingredient, a sauce or a choice")
}

data Row { line: Line, part: Entry }

pub view LinesForm(id: Id, entry: Entry, on.open: Id) {
  var typed = ""
  live words = heading(entry.kind)
  live rows =
    entry.lines.filter_map(line => cafe.book.entries.get(line.part).map(part => Row { line, part }))

  fn add(suggestion: Suggestion) {
    if cafe.change(suggestion.change) { @typed = "" }
  }

  <section class="card stack">
    <h2>{@words.0}</h2>
    if @rows.is_empty() { <p class="muted">"There's nothing here yet."</p> }
    <Sortable
      class="lines"
      items={@rows}
      id={row => row.line.part}
      name={row => row.part.name}
      label={@words.0}
      by_handle_only={true}
      on.move={cafe.change(:move_line(id, value.id, value.before))}
    >
      view row(it) {
        <LineRow outer={id} kind={entry.kind} row={it} on.open={on.open(it.line.part)}/>
      }
    </Sortable>
    // What's typed here is only a search, so the editor needn't hear of it as unsaved.
    <div class="stack" on.input={event.stop_propagation()}>
      <combobox.Combobox
        aria-label="Add"
        placeholder="{@words.1}…"
        mode={:auto_highlight}
        text={@typed}
        options={suggestions(cafe.book, id, @typed)}
        on.input={@typed = value}
        on.pick={add(value)}
      >
        view row(it) {
          <span class="suggestion">{it.label} " " <small>{it.detail}</small></span>
        }
      </combobox.Combobox>
    </div>
  </section>
}

view LineRow(outer: Id, kind: Kind, row: Row, on.open) {
  live name = row.part.name

  <div class="line">
    <span class="what">
      <button class="link" aria-label="Open {@name}" on.click={on.open()}>
        "{row.part.emoji} {@name}"
      </button>
      <small>{kind_text(row.part)}</small>
      if warning(row, kind) is some(text) { <span class="badge warning">{text}</span> }
      if row.part.is_unknown() { <span class="badge warning">"allergens unknown"</span> }
    </span>
    if charges_for_parts(kind) {
      <span class="input amount">
        if kind == :section { "฿" } else { "+฿" }
        <input
          inputmode="numeric"
          aria-label="Price of {@name}"
          value={row.line.price}
          on.change={cafe.change(:set_price(outer, row.line.part, value))}
        />
      </span>
    }
    <button
      class="ghost icon"
      aria-label="Take out {@name}"
      on.click={cafe.change(:remove_line(outer, row.line.part))}
    >
      <Icon name={icons.x}/>
    </button>
  </div>
}

fn warning(row: Row, outer: Kind) -> Text? {
  if row.part.is_draft() { return "draft" }
  if row.part.kind is not :ingredient(_) and row.part.lines.is_empty() { return "empty" }
  if outer == :menu or not cafe.book.entries.has(row.line.part) { return none }
  if cafe.book.swap_in(outer, row.line) is some(swap) { return "using {swap.name}" }
  if can_make(cafe.book.write_out(row.line), cafe.terms) { none } else { "not today" }
}
