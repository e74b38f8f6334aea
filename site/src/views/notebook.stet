// The page beside the board, with the puzzle's story and its census.
import /site/src/choosing
import /site/src/codes { code_of }
import /site/src/levels { Level, story }
import /site/src/play
import ./census { CensusList }

pub view Notebook() {
  <aside class="notebook" aria-label="Puzzle">
    <hgroup>
      match play.choice {
        :stop(level) => {
          <p class="eyebrow">"Stop {level.number()} of {Level.all.size}"</p>
          <h2>{level.title}</h2>
          <p class="story">{story(level)}</p>
        }
        :fresh(strength, _) => {
          <p class="eyebrow">"Fresh puzzle"</p>
          <h2>{strength.title}</h2>
          if code_of(play.choice) is some(code) { <p class="puzzle-code" translate="no">{code}</p> }
          <p class="story">
            "Somebody has been at the pepper again. "
            <button class="plain text-link" on.click={choosing.choose(:new_deal(strength))}>
              "Deal another"
            </button>
          </p>
        }
      }
    </hgroup>
    <CensusList/>
  </aside>
}
