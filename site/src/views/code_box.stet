// The box in Puzzles that opens a fresh puzzle by its code.
import /site/src/choosing

pub view CodeBox(on.open) {
  var typed = ""
  var is_refused = false

  action submit() {
    skip if running

    match await choosing.open_code(@typed) {
      :opened => await on.open()
      :declined => {}
      :refused => {
        @is_refused = true

        // The box is at the foot of a list that scrolls, where the words could appear out of sight.
        await next_draw()
        Window.scroll_into_view("code-refusal")
      }
    }
  }

  <form class="code-box" on.submit={submit()}>
    <label>
      "Puzzle code"
      <input
        value={edit @typed}
        on.input={@is_refused = false}
        autocomplete="off"
        autocapitalize="none"
        spellcheck="false"
        aria-invalid={@is_refused}
        aria-describedby={if @is_refused { some("code-refusal") } else { none }}
      />
    </label>
    <button>"Open"</button>
    if @is_refused {
      <p id="code-refusal" role="alert">
        "That isn't a puzzle code. They look like sneeze-482637352."
      </p>
    }
  </form>
}
