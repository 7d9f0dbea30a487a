// The page's frame. The rules are in rules/, and the screens in views/.
import icons { Icon }
import site
import widgets/toasts
import widgets/tooltips
import ./state
import ./views/yard_screen { YardScreen }

const config = site.Config { base: "./" }

view Page() {
  <div class="shell">
    <header>
      <span class="brand"><Icon name={icons.truck}/>"Tire Audit"</span>
      <div class="row">
        <button
          class="ghost icon"
          aria-label="Undo"
          data-tip="Undo"
          disabled={not state.can_undo}
          on.click={state.undo()}
        >
          <Icon name={icons.undo_2}/>
        </button>
        <button
          class="ghost icon"
          aria-label="Redo"
          data-tip="Redo"
          disabled={not state.can_redo}
          on.click={state.redo()}
        >
          <Icon name={icons.redo_2}/>
        </button>
      </div>
    </header>
    <main class="screen"><YardScreen/></main>
    <toasts.ToastList/>
    <tooltips.Tooltips/>
  </div>
}
