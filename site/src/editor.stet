// The recipe book's screen: the tree on one side, and the entry that's open on the other.
import router
import extra/tree_view
import ./cafe
import ./entry_form { EntryForm }
import ./outline { crumbs, menu_path, outline }
import ./steady { HoldDuringPresses }

var selected: Text = menu_path

pub view Editor() {
  var is_typing = false
  live trail = crumbs(cafe.book, @selected)
  live current = @trail[@trail.size - 1]

  // What has gone may come back, or its id may go to a new entry. Neither should open by itself.
  task forget_what_has_gone {
    run while @selected != @current.path

    @selected = @current.path
  }

  // A field is saved as it's left, and a reload doesn't leave it.
  task hold_page {
    run while @is_typing

    await router.ask_before_leaving("Leave without saving what you've typed?")
  }

  // A click on a folder only opens it.
  fn select(path: Str) {
    if path.has('/') or path == menu_path { @selected = path }
  }

  <HoldDuringPresses is_typing={@is_typing}/>
  <aside class="contents">
    <h2>"Recipe book"</h2>
    <tree_view.Tree
      class="tree"
      items={outline(steady.book)}
      label="Recipe book"
      selected={@current.path}
      selects_branches={true}
      on.select={select(value)}
    />
  </aside>
  <div
    class="stack open-entry"
    on.input={@is_typing = true}
    on.change={@is_typing = false}
    on.focusout={@is_typing = false}
  >
    <nav class="crumbs" aria-label="Where this is">
      for i, crumb in @trail {
        name = steady.book.entries.get(crumb.id)?.name else ""
        if i + 1 < @trail.size {
          <button class="link" on.click={@selected = crumb.path}>{name}</button> " › "
        } else {
          <span>{name}</span>
        }
      }
    </nav>
    if cafe.book.entries.get(@current.id) is some(entry) {
      <EntryForm
        key={@current.id}
        id={@current.id}
        entry={entry}
        path={@current.path}
        on.go={@selected = value}
      />
    }
  </div>
}
