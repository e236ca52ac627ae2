// The legs out of tonight's camp, each with the questions that can be asked about it.
import icons { Icon }
import ../art/subject_icon { icon_for }
import ../game
import ../rules/chart { Leg, Topic }
import ../rules/journey { asking_minutes }
import ../rules/navigator
import ../words/terms
import ./clicks { is_deliberate }

pub view Routes(shown: Topic, on.choose: Topic) {
  live advice = game.current.advice()

  <ul class="routes" aria-label="Legs">
    for leg in game.current.wagon.camp.legs() key leg.to {
      <Route leg={leg} is_advised={leg == @advice} shown={shown} on.choose={on.choose(value)}/>
    }
  </ul>
}

view Route(leg: Leg, is_advised: Bool, shown: Topic, on.choose: Topic) {
  <li class="route" class.advised={is_advised}>
    <div class="where">
      <h3>{leg.to.label}</h3>
      <p class="faint">
        {terms.heading(leg)}
        if is_advised { <span class="pick">" · Ilse’s pick"</span> }
      </p>
    </div>
    <div class="questions">
      for topic in leg.topics() key topic.subject() {
        <Question topic={topic} is_shown={topic == shown} on.choose={on.choose(topic)}/>
      }
    </div>
    <button
      class="sail"
      class.primary={is_advised}
      aria-label="Sail for {leg.to.label}"
      on.click={if is_deliberate(event) { game.turn_page(:sail(leg.to)) }}
    >
      "Sail" <Icon name={icons.arrow_right}/>
    </button>
  </li>
}

// The first press asks the question. After that, it brings back the answers for nothing.
view Question(topic: Topic, is_shown: Bool, on.choose) {
  subject = topic.subject()
  was_asked = game.current.asked.has(topic)
  tally = navigator.tally(game.witnesses, topic)
  standing = terms.standing(subject, tally)
  name = terms.topic_name(topic)

  <button
    class="question"
    class.asked={was_asked}
    aria-label={if was_asked { "Review the {name}: {standing}" } else { "Ask about the {name}" }}
    aria-pressed={is_shown}
    disabled={not was_asked and not game.current.allows(:ask(topic))}
    on.click={if is_deliberate(event) { on.choose() }}
  >
    <span class="subject"><Icon name={icon_for(subject)}/>{subject.name}</span>
    if was_asked {
      <b class="standing {tally.outlook().name}">{standing}</b>
    } else {
      <span class="faint">"ask, {asking_minutes} min"</span>
    }
  </button>
}
