import ./art/village { Village }
import ./levels { Level, story }
import ./play
import ./views/board { Board }
import ./views/census { CensusList }
import ./views/controls { Controls }

view Page() {
  <div class="page light">
    <Village/>
    <header class="masthead"><h1>"After the Great " <em>"Sneeze"</em></h1></header>
    <main class="table">
      <section class="play-area" aria-label="Board">
        <Board/>
        <Controls/>
      </section>
      <aside class="notebook" aria-label="Puzzle">
        <hgroup>
          <p class="eyebrow">"Stop {play.level.number()} of {Level.all.size}"</p>
          <h2>{play.level.title}</h2>
          <p class="story">{story(play.level)}</p>
        </hgroup>
        <CensusList/>
      </aside>
    </main>
  </div>
}
