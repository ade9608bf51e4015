import site
import ./paper { TodaysMenu }

const config = site.Config { base: "./" }

view Page() {
  <main class="workspace"><div><TodaysMenu/></div></main>
}
