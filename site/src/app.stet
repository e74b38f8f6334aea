import ./art/figures { Portrait }
import ./rules/animals { Animal, Creature }

view Page() {
  <main class="light">
    <h1>"After the Great Sneeze"</h1>
    for shift in 0..2 {
      <div style.display="flex">
        for at, head in Animal.all key head {
          <Portrait
            creature={Creature { head, body: Animal.all[(at + shift) % 6] }}
            is_awake={shift == 0}
          />
        }
      </div>
    }
  </main>
}
