// The field that a formula is typed into, and how the page has read it.
import ../formulas/parse { Lettered, parse }
import ./math { Math }

pub type Reading = understood(Lettered) | mistaken(Text)

const examples: List<Text> = [
  "(_ + 1)^#", "x^# e^_", "sin(?a) cos(?a)", "?a/(1 + ?a)", "ln(trig(θ))",
]

pub fn reading_of(text: Str) -> Reading {
  :understood(parse(text) catch mistake { return :mistaken(mistake.message) })
}

pub view SearchBox(edit text: Text, reading: Reading) {
  <section class="search" role="search">
    <div class="entry">
      <label>
        "The problem they missed"
        <input
          value={edit @text}
          placeholder="Try sin(x^2), or sin(_^2)"
          autocomplete="off"
          autocapitalize="off"
          spellcheck="false"
          aria-invalid={reading is :mistaken(_)}
          aria-describedby="reading"
        />
      </label>
      <ul class="legend" aria-label="Blanks">
        <li><code>"_"</code>" anything"</li>
        <li><code>"#"</code>" any number"</li>
        <li><code>"?a"</code>" the same each time"</li>
        <li><code>"trig"</code>" sin, cos, tan…"</li>
      </ul>
    </div>
    <div id="reading" role="status">
      match reading {
        :understood(typed) => <Math
          formula={typed.formula}
          letter={typed.letter}
          keeps_order={true}
        />
        :mistaken(message) => <p class="danger">{message}</p>
      }
    </div>
    <nav class="examples" aria-label="Examples">
      "Try"
      for example in examples {
        <a href="?q={example}">{example}</a>
      }
    </nav>
  </section>
}
