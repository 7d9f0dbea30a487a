// The haulier's records, to look through and correct.
import icons { Icon }
import widgets/menus
import ../files
import ../state
import ./limit_fields { LimitFields }
import ./starting { ImportButton, SheetHelp }
import ./tire_dialog
import ./tire_table { TireTable }
import ./vehicles { Vehicles }

pub view RecordsScreen() {
  <header class="screen-head">
    <hgroup>
      <h1>"Records"</h1>
      <p>
        "{state.fleet.vehicles.size.with_noun("vehicle", "vehicles")} and {state.fleet.tires.size.with_noun("tire", "tires")}, kept in this browser only."
      </p>
    </hgroup>
    <div class="row">
      <ImportButton/>
      <button disabled={state.fleet.is_empty()} on.click={files.download_records(state.fleet)}>
        <Icon name={icons.download}/>"Export CSV"
      </button>
      <menus.Menu class="ghost icon" aria-label="More">
        view label() { <Icon name={icons.ellipsis}/> }
        <menus.MenuItem on.click={starting.load_sample()}>"Load the sample yard"</menus.MenuItem>
        <menus.MenuItem on.click={starting.start_empty()}>"Erase everything"</menus.MenuItem>
      </menus.Menu>
    </div>
  </header>
  <Vehicles/>
  <LimitFields/>
  <header class="screen-head">
    <h2>"Tires"</h2>
    <button on.click={tire_dialog.add_tire()}><Icon name={icons.plus}/>"Add tire"</button>
  </header>
  <TireTable tires={state.fleet.tires.values()} on.edit={tire_dialog.edit_tire(value)}/>
  <SheetHelp/>
}
