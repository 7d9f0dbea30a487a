// The fields in which the haulier sets his limits.
import ../rules/limits { Limit }
import ../state

pub view LimitFields() {
  <hgroup>
    <h2>"Limits"</h2>
    <p>"They decide what goes on the workshop list, and stay when the records are replaced."</p>
  </hgroup>
  <div class="limits">
    for limit in Limit.all { <LimitField limit={limit}/> }
  </div>
}

view LimitField(limit: Limit) {
  var draft: Text? = none
  var is_refused = false

  live saved = state.limits.shown(limit)

  fn change(text: Text?) {
    @draft = text
    @is_refused = false
  }

  fn save() {
    typed = copy @draft else return
    state.set_limit(limit, typed) catch _ {
      @is_refused = true
      return
    }

    change(none)
  }

  // Undo, or another tab, may change the limit under what was typed.
  task follow_saved {
    restart on @saved

    change(none)
  }

  <div class="limit">
    <label>
      "{limit.label} ({limit.unit})"
      <input
        inputmode={if limit is :look_ahead { "numeric" } else { "decimal" }}
        autocomplete="off"
        aria-describedby="refusal-{limit.name}"
        aria-invalid={@is_refused}
        value={@draft else @saved}
        on.input={change(value)}
        on.blur={save()}
        on.keydown.enter={save()}
      />
    </label>
    <small id="refusal-{limit.name}" class="problem" role="status">
      if @is_refused { "Not saved, so it's still {@saved}. {advice(limit)}" }
    </small>
  </div>
}

table advice(limit: Limit) -> Str {
  :look_ahead => "Give a whole number of km, up to 9,999,999."
  else        => "Give 0 to 40 mm, to one decimal place."
}
