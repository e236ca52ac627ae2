// The rules, in the navigator's words.
import widgets/dialog
import ../art/liar_mark { LiarMark }
import ../rules/journey { asking_minutes, evening_minutes, mending_minutes, tracing_minutes }
import ../rules/travelers { Trade }
import ../rules/wagon { casks_from_a_well, promised_days, soft_crust_damage }
import ../words/sources
import ../words/terms { duration }

pub view Guide(on.close) {
  <dialog.Dialog class="guide" aria-label="How to play" on.close={on.close()}>
    <h2 tabindex="-1" autofocus>"What Ilse tells every new captain"</h2>
    <h3>"The salt"</h3>
    <p>
      "It’s six legs to any harbor, and we have {promised_days} days. A leg takes one. A dead wind adds "
      "another, and so does soft crust, which also breaks {soft_crust_damage} timbers. We drink a cask a "
      "day, and a sweet well refills {casks_from_a_well}. Run out of timbers or water, and it’s over. "
      <b>"At least one leg from every camp has both firm crust and a fair wind."</b>
    </p>
    <h3>"The evening"</h3>
    <p>
      "You have {duration(evening_minutes)} at each fire. A question takes {duration(asking_minutes)}, "
      "asking “Says who?” takes {duration(tracing_minutes)}, and mending a timber takes "
      "{duration(mending_minutes)}. I count each voice as a witness until you show me that some share a "
      "source, and then I count them as one. Tell me that you doubt a witness, and I’ll leave it out. "
      "I won’t pick a leg if another is clearly less likely to leave us wrecked or parched, and I’ll warn "
      "you when, by my count, even my pick would be the end of us. While we can still keep our promise, "
      "I’ll also warn you when my pick would make us late."
    </p>
    <h3>"Whom to believe"</h3>
    <p>
      "Never mind who repeats a story. Ask who began it. What was seen from far off may be a mirage, and "
      "what was seen before the storm may have changed. A close look since the storm is always right, "
      "unless it’s a lie, and people lie only when it pays. Some never do, and some make a habit of it."
    </p>
    <ul>
      for trade in Trade.all {
        if sources.motive(trade) is some(motive) { <li>{motive}</li> }
      }
    </ul>
    <h3>"On your word"</h3>
    <p>
      "Press “Believe” on a witness, and I’ll take that thing on trust, as all but certain, whatever my "
      "count says. It’s free, and a second press takes it back. You can believe one witness on each "
      "thing, and never one that you doubt, so a trace that joins the two ends the belief."
    </p>
    <h3>"The book of travelers"</h3>
    <p>
      "“Travelers” opens my book of everyone we’ve met or heard of. A story goes on the record of whoever "
      "began it, once we’ve traced it to them and seen the place. Anyone we catch lying gets this mark:"
      <LiarMark/>
      ". I’ll still count them. But in camp you can be wary of anyone with a motive, and then "
      "I leave out what profits their trade, if it comes from them as far as we know, unless you "
      "believe it. That holds from tonight until you turn it off."
    </p>
    <p>
      "Under “Heard” I note how many reports we’ve traced to each traveler’s own stories, so one story "
      "told by three people is 3. If someone stands out, I’ll say so above the list."
    </p>
    <button class="primary" on.click={on.close()}>"Understood"</button>
  </dialog.Dialog>
}
