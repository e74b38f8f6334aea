// The list of puzzles to choose from.
import icons { Icon }
import /site/src/art/figures { Portrait }
import /site/src/choices { Strength }
import /site/src/choosing
import /site/src/levels { Level }
import /site/src/play
import /site/src/saving
import ./code_box { CodeBox }
import ./panel { Panel }
import ./parade { describe_score }

pub view Puzzles(on.close) {
  subtitle = "{saving.progress.scores.size} of {Level.all.size} stops counted. Win without a hint for a star."

  <Panel title="Puzzles" subtitle={subtitle} on.close={on.close()}>
    <ol class="stops">
      for level in Level.all {
        <li>
          <Stop
            level={level}
            on.click={
              choosing.choose(:stop(level))
              on.close()
            }
          />
        </li>
      }
    </ol>
    <h3 class="eyebrow">"Fresh puzzles, as many as you like"</h3>
    <ul class="stops fresh">
      for strength in Strength.all {
        <li>
          <Fresh
            strength={strength}
            on.click={
              choosing.choose(:size(strength))
              on.close()
            }
          />
        </li>
      }
    </ul>
    <CodeBox on.open={on.close()}/>
  </Panel>
}

view Stop(level: Level, ...button) {
  live score = saving.progress.score(level)

  <button
    class="stop plain"
    class.counted={@score is not none}
    aria-current={play.choice == :stop(level)}
    ...
  >
    <Portrait creature={level.mascot()} is_awake={@score is not none}/>
    <span>
      <b>"{level.number()}. {level.title}"</b>
      <small>
        if @score is some(best) {
          {describe_score(best.moves, best.hints)}
        } else {
          "{level.columns} × {level.rows} tiles"
        }
      </small>
    </span>
    if @score?.hints == 0 { <span class="star"><Icon name={icons.star}/></span> }
  </button>
}

view Fresh(strength: Strength, ...button) {
  <button class="stop plain" ...>
    <Icon name={icons.wind}/>
    <span>
      <b>{strength.title}</b>
      <small>
        "{strength.columns} × {strength.rows} tiles"
        if saving.progress.unfinished(strength) is not none { ", under way" }
      </small>
    </span>
  </button>
}
