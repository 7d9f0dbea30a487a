// The screen on which the fitter settles what's open, and confirms the moves.
import icons { Icon }
import widgets/toasts
import ../rules/evidence
import ../rules/identify { Verdict }
import ../rules/moves { Move, Story }
import ../rules/tire { Tire }
import ../rules/vehicle { Wheel }
import ../screens
import ../state
import ./candidate { MarkedSerial, Wear }
import ./read_as { ReadAs }
import ./status_badge { StatusBadge }
import ./story_card { StoryCard }
import ./verdict { Choices, NearMisses }
import ./words

pub view MovesScreen() {
  questions = state.wheels.filter(wheel => state.status_at(wheel) is :undecided | :recheck)
  waiting = state.stories.flat_map(story => story.moves.filter(move => not move.is_confirmed))
  left = evidence.left_for_a_look(state.audit, state.stories)

  <header class="screen-head">
    <hgroup>
      <h1>"What happened on the road"</h1>
      <p>
        "{waiting.size.with_noun("move", "moves")} to confirm, and {questions.size.with_noun("wheel", "wheels")} for you to settle."
      </p>
    </hgroup>
    if not waiting.is_empty() {
      <button on.click={confirm_all(waiting.filter(move => not left.has(move)))}>
        <Icon name={icons.check_check}/>"Confirm all moves"
      </button>
    } else if questions.is_empty() and not state.audit.findings.is_empty() {
      <a class="button primary" href="?screen=report">"Go on to the report"</a>
    }
  </header>
  if not left.is_empty() {
    <p class="alert warning left-for-a-look" role="status">
      "{left.size.with_noun("replacement is", "replacements are")} left for a look. “Confirm all moves” skips any that has a warning about its reading."
    </p>
  }
  if state.stories.is_empty() and questions.is_empty() {
    <p class="empty">
      if state.audit.findings.is_empty() {
        "Nothing has been checked yet. Enter what you find in the yard, and any moves will show here."
      } else {
        "Every tire found so far is where the records say."
      }
    </p>
  }
  for story in state.stories key (story.kind, story.vehicles) { <OpenStory story={story}/> }
  if not questions.is_empty() {
    <h2>"For you to settle"</h2>
    <div class="questions">
      for wheel in questions key wheel {
        if state.verdicts.get(wheel) is some(verdict) {
          <Question wheel={wheel} verdict={verdict}/>
        }
      }
    </div>
  }
}

fn confirm(moves: [Move]) {
  state.confirm(moves.filter(move => not move.is_confirmed).map(move => (move.to, move.identity())))
}

fn confirm_all(moves: [Move]) {
  if moves.is_empty() {
    return toasts.show("Each move that's left has a warning, so confirm it on its own card.")
  }

  confirm(moves)
}

view OpenStory(story: Story) {
  <StoryCard story={story} fleet={state.fleet}>
    view detail(move) { <MoveEvidence move={move}/> }
    if story.is_confirmed() {
      <button
        class="small ghost"
        aria-label="Withdraw {story.title()}"
        on.click={state.withdraw(story.moves.map(move => move.to))}
      >
        "Withdraw"
      </button>
      <StatusBadge status={:confirmed}/>
    } else {
      <button class="primary" aria-label="Confirm {story.title()}" on.click={confirm(story.moves)}>
        "Confirm"
      </button>
    }
  </StoryCard>
}

view MoveEvidence(move: Move) {
  sighting = state.sighting_at(move.to) else return
  reading = sighting.reading
  tire: read Tire? = state.fleet.tires.get(move.serial else "")

  <div class="evidence">
    if tire is some(known) {
      <Wear tire={known} sighting={sighting}/>
    } else {
      <small>"{reading.size}, with {reading.tread} mm"</small>
    }
  </div>
  <div class="identity row">
    if tire is some(known) {
      <MarkedSerial serial={known.serial} pattern={reading.serial}/>
      <ReadAs tire={known}/>
      if known.read_as is not none { <small>"now read as {reading.serial}"</small> }
    } else {
      <span class="serial">{reading.serial}</span>
      if move.serial is some(tag) and tag != reading.serial { <small>"to be tagged {tag}"</small> }
    }
    <button
      class="link small"
      aria-label="Review {move.to.label()}"
      on.click={screens.open_wheel(move.to)}
    >
      "Review"
    </button>
  </div>
  if state.unaccounted.first_where(it => it.wheel() == move.to) is some(gone) {
    <small class="gone warning">
      {gone.serial} <ReadAs tire={gone}/> ", which was here, is unaccounted for."
    </small>
  }
  <div class="warnings"><NearMisses sighting={sighting} is_beside_move={true}/></div>
}

view Question(wheel: Wheel, verdict: Verdict) {
  sighting = state.sighting_at(wheel) else return

  <article class="question card" aria-label={wheel.label()}>
    <header><h3>{wheel.label()}</h3><StatusBadge status={state.status_at(wheel)}/></header>
    <p>
      "Read as "
      <b class="serial">{sighting.reading.serial}</b>
      ", with {sighting.reading.tread} mm. "
      if verdict is :recheck(conflict) {
        {words.conflict(conflict)}
      } else {
        "These are equally plausible."
      }
    </p>
    <Choices sighting={sighting} identities={verdict.identities()}/>
    if verdict is :recheck(_) { <NearMisses sighting={sighting}/> }
    <button
      class="link"
      aria-label="Read {wheel.label()} again"
      on.click={screens.open_wheel(wheel)}
    >
      "Read it again"
    </button>
  </article>
}
