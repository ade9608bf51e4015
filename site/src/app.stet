import icons { Icon }
import site
import widgets/dialog
import widgets/shortcuts { Command }
import widgets/tabs
import widgets/toasts
import ./book_menu { BookMenu }
import ./cafe
import ./editor { Editor }
import ./pantry { Pantry }
import ./paper { TodaysMenu }
import ./ripple { Ripple, Summary }
import ./steady
import ./unread { UnreadNotices }

const config = site.Config { base: "./" }

// No screen saves anything by itself, so none can get round the check on an edit.
claim never uses Storage.set except [cafe.change, cafe.undo, cafe.redo, unread.dismiss]

table Screen | label: Str {
  menu       | "Today's menu"
  ripple     | "Ripple"
  book       | "Recipe book"
}

var screen = Screen.menu

type Shortcut = undo | redo

const commands: List<Command<Shortcut>> = [
  Command { id: Shortcut.undo, label: "Undo", keys: "mod+z" },
  Command { id: Shortcut.redo, label: "Redo", keys: "mod+shift+z" },
]

view Page() {
  var listener = shortcuts.Listener()

  fn press(event: KeyEvent) {
    shortcut = @listener.press(event, commands) else return
    match shortcut {
      :undo => cafe.undo()
      :redo => cafe.redo()
    }
  }

  <div class.held={steady.is_held} on.keydown={press(event)}>
    <TopBar/>
    <UnreadNotices/>
    <main>
      <tabs.Panel id="screens" class="workspace">
        if @screen != :book { <Pantry/> }
        match @screen {
          :menu => <div><TodaysMenu><Summary on.open={@screen = :ripple}/></TodaysMenu></div>
          :ripple => <Ripple/>
          :book => <Editor/>
        }
      </tabs.Panel>
    </main>
    <dialog.ConfirmDialog/>
    <toasts.ToastList/>
  </div>
}

view TopBar() {
  <header class="top-bar">
    <span class="brand">
      <img src="./icon.svg" alt="" width="28" height="28"/>"Café Menu With Choices"
    </span>
    <tabs.Tabs
      id="screens"
      aria-label="Screens"
      items={Screen.all}
      selected={@screen}
      on.select={@screen = value}
    >
      view label(it) {
        match it {
          :menu => <Icon name={icons.scroll_text}/>
          :ripple => <Icon name={icons.waves}/>
          :book => <Icon name={icons.book_open}/>
        }
        {it.label}
      }
    </tabs.Tabs>
    <div class="tools">
      <button
        class="ghost icon"
        aria-label="Undo"
        disabled={not cafe.can_undo}
        on.click={cafe.undo()}
      >
        <Icon name={icons.undo_2}/>
      </button>
      <button
        class="ghost icon"
        aria-label="Redo"
        disabled={not cafe.can_redo}
        on.click={cafe.redo()}
      >
        <Icon name={icons.redo_2}/>
      </button>
      <BookMenu/>
    </div>
  </header>
}
