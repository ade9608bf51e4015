import site
import widgets/toasts
import ./cafe
import ./pantry { Pantry }
import ./paper { TodaysMenu }

const config = site.Config { base: "./" }

view Page() {
  <main class="workspace">
    if cafe.is_unreadable {
      <p class="alert warning">
        "The saved recipe book couldn't be read, so this is the sample café."
      </p>
    }
    <Pantry/>
    <div><TodaysMenu/></div>
  </main>
  <toasts.ToastList/>
}
