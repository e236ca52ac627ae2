// The story of the leg that has just been sailed.
import ../art/day_scene { DayScene }
import ../game
import ../rules/journey { Passage }
import ../words/story
import ./clicks { is_deliberate }
import ./reckoning { Reckoning }

pub view PassageStory(passage: Passage) {
  (before, after) = (passage.before, passage.after)

  <main>
    <DayScene going={passage.going} label="The wagon out on the salt"/>
    <div class="passage">
      <article>
        <p class="eyebrow">"Leg {passage.leg.to.stage}, from {passage.leg.from.label}"</p>
        <h1 id="heading" tabindex="-1">{story.title(passage)}</h1>
        <p class="story">{story.tell(passage).join(" ")}</p>
        <p class="remark">{story.navigators_remark(passage, game.witnesses)}</p>
        <dl class="costs">
          <Change label="Days gone" from={before.days} to={after.days}/>
          <Change label="Casks" from={before.water} to={after.water}/>
          <Change label="Timbers" from={before.hull} to={after.hull}/>
        </dl>
        <button class="primary" on.click={if is_deliberate(event) { game.turn_page(:go_on) }}>
          if after.ending is none { "Make camp" } else { "Open the journal" }
        </button>
      </article>
      <Reckoning seen={passage.seen()}/>
    </div>
  </main>
}

view Change(label: Str, from: Int, to: Int) {
  <div>
    <dt class="eyebrow">{label}</dt>
    <dd>
      if from == to { "still {to}" } else { "{from} → {to}" }
    </dd>
  </div>
}
