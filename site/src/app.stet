import icons { Icon }
import site
import widgets/tabs
import widgets/toasts
import ./cafe
import ./editor { Editor }
import ./pantry { Pantry }
import ./paper { TodaysMenu }
import ./ripple { Ripple, Summary }

const config = site.Config { base: "./" }

table Screen | label: Str {
  menu       | "Today's menu"
  ripple     | "Ripple"
  book       | "Recipe book"
}

var screen = Screen.menu

view Page() {
  <div>
    <TopBar/>
    if cafe.is_unreadable {
      <p class="alert warning notice">
        "The saved recipe book couldn't be read, so this is the sample café."
      </p>
    }
    <main>
      <tabs.Panel id="screens" class="workspace">
        if @screen != :book { <Pantry/> }
        match @screen {
          :menu => <div><TodaysMenu><Summary on.open={@screen = :ripple}/></TodaysMenu></div>
          :ripple => <Ripple/>
          :book => <Editor/>
        }
      </tabs.Panel>
    </main>
    <toasts.ToastList/>
  </div>
}

view TopBar() {
  <header class="top-bar">
    <span class="brand">
      <img src="./icon.svg" alt="" width="28" height="28"/>"Café Menu With Choices"
    </span>
    <tabs.Tabs
      id="screens"
      aria-label="Screens"
      items={Screen.all}
      selected={@screen}
      on.select={@screen = value}
    >
      view label(it) {
        match it {
          :menu => <Icon name={icons.scroll_text}/>
          :ripple => <Icon name={icons.waves}/>
          :book => <Icon name={icons.book_open}/>
        }
        {it.label}
      }
    </tabs.Tabs>
  </header>
}
