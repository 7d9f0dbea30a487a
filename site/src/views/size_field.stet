import widgets/combobox
import ../state

live sizes = Set.of(state.fleet.tires.values().map(tire => "{tire.size}")).keys().sorted()

// Offers the sizes that the fleet already runs, and takes any other.
pub view SizeField(id: HtmlName, text: Str, on.input: Text) {
  live typed = text.trim().upper_ascii()
  live offered = if @sizes.has(@typed) {
    @sizes
  } else {
    @sizes.filter(size => size.contains(@typed))
  }

  <label>
    "Size"
    <combobox.Combobox
      id={id}
      text={text}
      options={@offered}
      no_options=""
      on.input={on.input(value)}
      on.pick={on.input(value)}
    >
      view row(size) { {size} }
    </combobox.Combobox>
  </label>
}
