// Closing the audit, and the report of the last one that was closed.
import icons { Icon }
import locale
import widgets/dialog
import ../drafts
import ../files
import ../rules/corrections
import ../rules/moves { Move }
import ../rules/report { Report }
import ../rules/tire { Tire }
import ../state
import ./read_as { ReadAs }
import ./story_card { StoryCard }
import ./tire_table { TireList }
import ./words
import ./workshop_tables { WorkshopTables }

pub view ReportScreen() {
  var is_list_wanted = false

  // This stays set, since a phone may lay the paper out long after it was asked to print.
  var prints_list_alone = false

  live is_open = state.report is none or not state.audit.findings.is_empty()

  action print(is_list: Bool) {
    restart if running

    @prints_list_alone = is_list
    await next_draw()
    Window.print()
  }

  if @is_open { <OpenAudit/> }
  if @is_open or @is_list_wanted {
    <CurrentList prints_alone={@prints_list_alone} on.print={print(true)}/>
  } else {
    <p class="screen-only">
      <button class="link" on.click={@is_list_wanted = true}>
        "Show the workshop list as it stands now"
      </button>
    </p>
  }
  if state.report is some(report) { <ClosedAudit report={report} on.print={print(false)}/> }
}

action close_audit() {
  skip if running

  // It asks again if another tab has changed what closing would do while the question was open.
  var accepted = ""
  loop {
    if not state.can_close { return }
    unfinished = loose_ends()
    detail = (worn_out_warnings() + unfinished).join(" ")
    if detail.is_empty() or detail == accepted { break }
    question = if unfinished.is_empty() {
      "Close with tires to change now?"
    } else {
      "Close before you've finished?"
    }

    is_sure = await dialog.confirm(question, detail: detail, accept: "Close anyway")
    if not is_sure { return }
    accepted = detail
  }

  today = locale.local_date(Clock.now()) else panic("today has a date")
  if state.close(today) { drafts.discard_all() }
}

// A slip such as 1.2 for 12 would go into the records, and the tread can't grow back from it.
fn worn_out_warnings() -> List<Text> {
  worn = state.workshop_list.tires_in(:now).filter(tire => tire.is_read)
  if worn.is_empty() { return [] }
  named = worn.map(tire => "{tire.wheel.label()} ({tire.depth} mm)").join(", ")
  ["Change now: {named}. Check for a slip, such as 1.2 for 12, before this goes into the records."]
}

fn loose_ends() -> List<Text> {
  var warnings = List<Text>()
  taken = corrections.taken_from_unchecked(state.audit)
  for tire in taken {
    warnings.push(
      "{words.place(tire.place)} wasn't checked, and will have no tire on record, since you confirmed {tire.serial} at another wheel."
    )
  }

  staying = state.wheels.size - state.audit.findings.size - taken.size
  if staying > 0 {
    noun = if taken.is_empty() { "unchecked wheel" } else { "other unchecked wheel" }
    warnings.push("{staying.with_noun(noun, "{noun}s")} will stay as recorded.")
  }

  if drafts.has_any() {
    warnings.push("What you've typed and not saved will be dropped.")
  }

  warnings
}

view OpenAudit() {
  checked = state.audit.findings.size
  confirmed = state.statuses.count((_, status) => status is :confirmed)

  <section class="open-audit">
    <header class="screen-head">
      <hgroup>
        <h1>"This audit so far"</h1>
        <p>"Closing it writes the confirmed moves and the new tread depths into the records."</p>
      </hgroup>
      <button class="primary" disabled={not state.can_close} on.click={close_audit()}>
        "Close audit and correct records"
      </button>
    </header>
    if checked == 0 {
      <p class="alert">
        <span>
          "Nothing has been checked yet. " <a href="?screen=yard">"Start in the yard."</a>
        </span>
      </p>
    } else if state.open_count > 0 {
      <p class="alert warning">
        <span>
          "{state.open_count.with_noun("wheel needs", "wheels need")} your word before it can close. "
          <a href="?screen=moves">"Review the moves."</a>
        </span>
      </p>
    }
    <Totals
      checked={checked}
      wheels={state.wheels.size}
      moves={confirmed}
      unaccounted={state.unaccounted.size}
    />
    <h2>"Not found so far"</h2>
    <TireList
      tires={state.unaccounted.map(as_missing)}
      label="Not found so far"
      empty="Every tire that was looked for has been found."
    />
  </section>
}

fn as_missing(tire: Tire) -> Tire {
  Tire { ..tire, place: :missing(tire.wheel() else return tire) }
}

view CurrentList(prints_alone: Bool, on.print) {
  <section class="current-list" class.prints-alone={prints_alone}>
    <header class="screen-head">
      <h2>"Workshop list as it stands"</h2>
      <div class="row screen-only">
        <button
          disabled={state.workshop_list.is_empty()}
          on.click={files.download_workshop_list(state.workshop_list)}
        >
          <Icon name={icons.download}/>"Download list"
        </button>
        <button on.click={on.print()}><Icon name={icons.printer}/>"Print list"</button>
      </div>
    </header>
    <WorkshopTables list={state.workshop_list}/>
  </section>
}

view ClosedAudit(report: Report, on.print) {
  unaccounted = report.unaccounted()

  <section class="closed-audit">
    <header class="screen-head">
      <hgroup>
        <h1>"Audit of {locale.date(report.date)}"</h1>
        <p>"It's closed, and its corrections are in the records."</p>
      </hgroup>
      <div class="row screen-only">
        <button on.click={files.download_records(report.fleet)}>
          <Icon name={icons.download}/>"Corrected records"
        </button>
        <button disabled={unaccounted.is_empty()} on.click={files.download_unaccounted(report)}>
          <Icon name={icons.download}/>"Unaccounted list"
        </button>
        if report.workshop_list is some(list) {
          <button
            disabled={list.is_empty()}
            on.click={files.download_workshop_list(list, closed_on: report.date)}
          >
            <Icon name={icons.download}/>"Workshop list"
          </button>
        }
        <button on.click={on.print()}><Icon name={icons.printer}/>"Print"</button>
      </div>
    </header>
    <Totals
      checked={report.checked}
      wheels={report.fleet.wheels().size}
      moves={report.stories.sum(story => story.moves.size)}
      unaccounted={unaccounted.size}
    />
    <h2>"Tires unaccounted for"</h2>
    <TireList
      tires={unaccounted}
      label="Tires unaccounted for"
      empty="Every tire that was looked for was found."
    />
    <h2>"Workshop list"</h2>
    if report.workshop_list is some(list) {
      <WorkshopTables list={list} is_closed={true}/>
    } else {
      <p class="muted">
        "This report has no workshop list, since it was closed before the page made one."
      </p>
    }
    if not report.stories.is_empty() { <h2>"Confirmed moves"</h2> }
    for story in report.stories key story.moves[0].to {
      <StoryCard story={story} fleet={report.fleet}>
        view detail(move) { <MovedTire move={move} report={report}/> }
      </StoryCard>
    }
  </section>
}

view MovedTire(move: Move, report: Report) {
  tire = report.fleet.tire_at(move.to) else return

  <span class="moved-tire">
    <span class="serial">{tire.serial}</span>
    if move.from is not none { <ReadAs tire={tire}/> }
    ", {tire.tread} mm"
    if move.from is none and tire.read_as is some(kept) {
      <small class="warning">
        "Serial read as {kept}. Mark the tire {tire.serial}, or give its record the full serial."
      </small>
    }
  </span>
}

view Totals(checked: Int, wheels: Int, moves: Int, unaccounted: Int) {
  <dl class="stats">
    <div><dt>"Wheels checked"</dt><dd>"{checked} of {wheels}"</dd></div>
    <div><dt>"Moves confirmed"</dt><dd>{moves}</dd></div>
    <div><dt>"Unaccounted for"</dt><dd>{unaccounted}</dd></div>
  </dl>
}
