import widgets/shortcuts { Listener }
import ./art/village { Village }
import ./levels { Level, story }
import ./play
import ./views/board { Board }
import ./views/census { CensusList }
import ./views/controls { Controls }
import ./views/keys

view Page() {
  var listener = Listener()

  <div
    class="page light"
    on.keydown={if @listener.press(event, keys.game_keys) is some(key) { keys.press_anywhere(key) }}
  >
    <Village/>
    <header class="masthead"><h1>"After the Great " <em>"Sneeze"</em></h1></header>
    <main class="table">
      <section class="play-area" aria-label="Board">
        <Board/>
        <Controls/>
      </section>
      <aside class="notebook" aria-label="Puzzle">
        <hgroup>
          <p class="eyebrow">"Stop {play.level.number()} of {Level.all.size}"</p>
          <h2>{play.level.title}</h2>
          <p class="story">{story(play.level)}</p>
        </hgroup>
        <CensusList/>
      </aside>
    </main>
  </div>
}
