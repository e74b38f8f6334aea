import widgets/shortcuts { Listener }
import ./art/village { Village }
import ./play
import ./views/board { Board }
import ./views/controls { Controls }
import ./views/keys
import ./views/notebook { Notebook }
import ./views/parade { Celebration }

view Page() {
  var listener = Listener()

  <div
    class="page light"
    on.keydown={if @listener.press(event, keys.game_keys) is some(key) { keys.press_anywhere(key) }}
  >
    <Village/>
    <header class="masthead"><h1>"After the Great " <em>"Sneeze"</em></h1></header>
    <main class="table">
      <section class="play-area" aria-label="Board">
        <Board key={play.choice}/>
        <Controls/>
      </section>
      <Notebook/>
    </main>
    if play.is_won { <Celebration/> }
  </div>
}
