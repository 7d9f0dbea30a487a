// The page's frame. The rules are in rules/, and the screens in views/.
import icons { Icon }
import site
import widgets/dialog
import widgets/toasts
import widgets/tooltips
import ./screens { Screen }
import ./state
import ./views/moves_screen { MovesScreen }
import ./views/records_screen { RecordsScreen }
import ./views/report_screen { ReportScreen }
import ./views/starting
import ./views/tire_dialog { TireDialog }
import ./views/yard_screen { YardScreen }

// A yard often has no signal.
const config = site.Config { base: "./", offline: site.Offline {} }

// No handler replaces the records without first checking for work to lose, or removes a vehicle
// without a yes.
claim before state.start_from(_) { starting.may_replace returned true }
claim before state.start_from_sample() { starting.may_replace returned true }
claim before state.remove_vehicle(_) { dialog.confirm returned true }

view Page() {
  <div class="shell">
    <header>
      <span class="brand"><Icon name={icons.truck}/>"Tire Audit"</span>
      <nav>
        for screen in Screen.all { <ScreenLink screen={screen}/> }
      </nav>
      <div class="row screen-only">
        <button
          class="ghost icon"
          aria-label="Undo"
          data-tip="Undo"
          disabled={not state.can_undo}
          on.click={state.undo()}
        >
          <Icon name={icons.undo_2}/>
        </button>
        <button
          class="ghost icon"
          aria-label="Redo"
          data-tip="Redo"
          disabled={not state.can_redo}
          on.click={state.redo()}
        >
          <Icon name={icons.redo_2}/>
        </button>
      </div>
    </header>
    <main class="screen">
      if state.is_unreadable {
        <p class="alert danger" role="alert">
          "What this browser had saved can't be read, so this is the sample. Import your last export to carry on."
        </p>
      }
      match screens.current {
        :yard => <YardScreen/>
        :moves => <MovesScreen/>
        :report => <ReportScreen/>
        :records => <RecordsScreen/>
      }
    </main>
    <TireDialog/>
    <dialog.ConfirmDialog/>
    <toasts.ToastList/>
    <tooltips.Tooltips/>
  </div>
}

view ScreenLink(screen: Screen) {
  <a
    href="?screen={screen.name}"
    aria-label={screen.label}
    aria-current={if screen == screens.current { "page" }}
  >
    match screen {
      :yard => <Icon name={icons.warehouse}/>
      :moves => <Icon name={icons.arrow_left_right}/>
      :report => <Icon name={icons.clipboard_check}/>
      :records => <Icon name={icons.table_2}/>
    }
    {screen.label}
    if screen is :moves and state.open_count > 0 {
      <span class="badge primary">{state.open_count}</span>
    }
  </a>
}
