// The first screen, which gives the errand and chooses a crossing.
import ../art/day_scene { DayScene }
import ../game
import ../rules/terrain { Going }
import ../rules/wagon { promised_days }
import ../rules/world { Seed, last_seed }

pub view Welcome() {
  var number: Seed? = Seed(1 + Random.below(last_seed))

  <main>
    <DayScene
      going={Going { crust: :good, wind: :good, well: :good }}
      label="A wagon with a red sail runs over white salt"
    />
    <div class="welcome">
      <h1 id="heading" tabindex="-1">"Hearsay Across the Salt"</h1>
      <p class="errand">
        "There is fever on the far shore, and you have promised the medicine in {promised_days} days. "
        "Since the great storm, no map of the salt is any good. All you have is talk, and three "
        "people who agree may all be repeating the same mistaken stranger."
      </p>
      <form on.submit={game.begin(@number else return)}>
        <label>"Crossing no." <input inputmode="numeric" value={edit @number}/></label>
        <button class="primary" disabled={@number is none}>"Set out"</button>
      </form>
      <p class="faint hint">
        "Any number from 1 to {last_seed}. Give a friend yours, and they’ll cross the same salt."
      </p>
      <ol>
        <li>
          <h2>"Ask"</h2>
          "Evenings are short. Spend them asking about the crust, the wind and the wells ahead."
        </li>
        <li>
          <h2>"Trace"</h2>
          "Or ask where a speaker heard it. A story may be stale, a mirage, or good for business."
        </li>
        <li>
          <h2>"Sail"</h2>
          "Choose a leg and live with it. After six, your journal sets the rumors beside the truth."
        </li>
      </ol>
    </div>
  </main>
}
