// The haulier's records, to look through and correct.
import icons { Icon }
import ../state
import ./tire_dialog
import ./tire_table { TireTable }
import ./vehicles { Vehicles }

pub view RecordsScreen() {
  <header class="screen-head">
    <hgroup>
      <h1>"Records"</h1>
      <p>
        "{state.fleet.vehicles.size.with_noun("vehicle", "vehicles")} and {state.fleet.tires.size.with_noun("tire", "tires")}, kept in this browser only."
      </p>
    </hgroup>
  </header>
  <Vehicles/>
  <header class="screen-head">
    <h2>"Tires"</h2>
    <button on.click={tire_dialog.add_tire()}><Icon name={icons.plus}/>"Add tire"</button>
  </header>
  <TireTable tires={state.fleet.tires.values()} on.edit={tire_dialog.edit_tire(value)}/>
}
