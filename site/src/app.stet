import ./art/village { Village }
import ./views/board { Board }

view Page() {
  <div class="page light">
    <Village/>
    <header class="masthead"><h1>"After the Great " <em>"Sneeze"</em></h1></header>
    <main class="table">
      <section class="play-area" aria-label="Board"><Board/></section>
    </main>
  </div>
}
