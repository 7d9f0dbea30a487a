// The page's frame. The rules are in rules/, and the screens in views/.
import icons { Icon }
import site
import ./views/yard_screen { YardScreen }

const config = site.Config { base: "./" }

view Page() {
  <div class="shell">
    <header>
      <span class="brand"><Icon name={icons.truck}/>"Tire Audit"</span>
    </header>
    <main class="screen"><YardScreen/></main>
  </div>
}
