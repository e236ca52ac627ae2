// The legs out of tonight's camp.
import icons { Icon }
import ../game
import ../rules/chart { Leg }
import ../words/terms

pub view Routes() {
  live advice = game.current.advice()

  <ul class="routes" aria-label="Legs">
    for leg in game.current.wagon.camp.legs() key leg.to {
      <Route leg={leg} is_advised={leg == @advice}/>
    }
  </ul>
}

view Route(leg: Leg, is_advised: Bool) {
  <li class="route" class.advised={is_advised}>
    <div class="where">
      <h3>{leg.to.label}</h3>
      <p class="faint">
        {terms.heading(leg)}
        if is_advised { <span class="pick">" · Ilse’s pick"</span> }
      </p>
    </div>
    <button
      class="sail"
      class.primary={is_advised}
      aria-label="Sail for {leg.to.label}"
      on.click={game.turn_page(:sail(leg.to))}
    >
      "Sail" <Icon name={icons.arrow_right}/>
    </button>
  </li>
}
