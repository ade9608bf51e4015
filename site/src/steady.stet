// A field is saved as it's left, which happens when a press on something else begins. The click
// goes to whatever is under the pointer when that press ends, so nothing may move in between.
import browser
import ./book { Book }
import ./cafe

var held: Book? = none

// Whatever a typed field could move or resize is drawn from this. The fields themselves aren't, or
// their old text would come back for a moment.
pub live book = @held else cafe.book
pub live is_held = @held is not none

// A menu that the browser opens may swallow the release, so some later events count too.
const releases: [Str] = ["mouseup", "pointerup", "dragend", "contextmenu", "keyup"]

// A finger's tap has a mousedown and a mouseup too, once the finger has lifted.
pub view HoldDuringPresses(is_typing: Bool) {
  var has_left_a_field = false

  task hold {
    loop {
      await Window.wait_for(["mousedown"])
      if is_typing { await hold_until_clicked() }
    }
  }

  // Things move once the first click is over, so the rest of a double click would go astray.
  task drop_second_click {
    window.on_mousedown(event => {
      if event.detail == 1 { @has_left_a_field = is_typing }
    })

    await next_draw()
    screen = document.query_selector("main") else panic("the editor is in the page's main")
    screen.on_click(event => {
      if event.detail > 1 and @has_left_a_field {
        event.stop_propagation()
        event.prevent_default()
      }
    }, capture: true)
  }
}

fn hold_until_clicked() {
  @held = cafe.book
  on_exit(() => @held = none)
  await Window.wait_for(releases)

  // The click comes just after the release.
  _ = await Window.next_frame()
}
