import ../rules/fleet { Fleet }
import ../rules/moves { Move, Story }
import ./story_figure { StoryFigure }
import ./words

// `detail` draws the rest of a move's row, and `children` the buttons beside the title.
pub view StoryCard(story: Story, fleet: Fleet, detail: view(Move), children: view()) {
  <article class="story card" aria-label={story.title()}>
    <figure><StoryFigure story={story} fleet={fleet}/></figure>
    <div class="telling">
      <header><h3>{story.title()}</h3><div class="row">children()</div></header>
      <ol>
        for index, move in story.moves {
          <li class="move">
            <span class="number" data-series={(index + 1) % 6} aria-hidden="true">{index + 1}</span>
            <span class="route">
              "{move.from.map(words.place) else "Not on record"} → " <b>{move.to.label()}</b>
            </span>
            detail(move)
          </li>
        }
      </ol>
    </div>
  </article>
}
