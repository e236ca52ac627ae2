// An evening in camp.
import ../game
import ../rules/chart { last_stage }
import ../words/places
import ./routes { Routes }

pub view Evening() {
  live here = game.current.wagon.camp

  <main class="camp">
    <div class="arrival">
      <p class="eyebrow">"Camp {@here.stage + 1} of {last_stage}"</p>
      <h1 id="heading" tabindex="-1">{@here.label}</h1>
      <p class="faint">{places.describe(@here)}</p>
    </div>
    <Routes/>
  </main>
}
