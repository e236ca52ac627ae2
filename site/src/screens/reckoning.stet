// Last night's talk, held up against what the crew has now seen.
import icons { Icon }
import ../art/subject_icon { icon_for }
import ../game
import ../rules/chart { Topic }
import ../rules/notebook { Witness }
import ../words/terms { adjective }

pub view Reckoning(seen: [Topic]) {
  <section class="reckoning">
    <h2 class="eyebrow">"Who told you true"</h2>
    for topic in seen key topic.subject() { <Finding topic={topic}/> }
  </section>
}

view Finding(topic: Topic) {
  (subject, truth) = (topic.subject(), game.current.world.terrain.condition(topic))
  witnesses = game.witnesses.filter(witness => witness.topic == topic)

  <div class="finding">
    <h3 class={truth.name}>
      <Icon name={icon_for(subject)}/>"The {subject.name} was {adjective(subject, truth)}"
    </h3>
    <ul>
      if witnesses.is_empty() { <li class="faint">"You never asked."</li> }
      for witness in witnesses.sorted_by(witness => witness.condition != truth) {
        <li>
          if witness.condition == truth {
            <b class="good">"Right: "</b>
          } else {
            <b class="bad">"Wrong: "</b>
          }
          {credit(witness)}
          if game.current.is_exposed(witness) { <b>" That was a lie."</b> }
        </li>
      }
    </ul>
  </div>
}

fn credit(witness: Witness) -> Text {
  reports = game.current.world.rumors.reports
  source = reports[witness.source].teller.name.label
  echoes =
    witness.voices.filter(id => id != witness.source).map(id => Text(reports[id].teller.name.label))
  if echoes.is_empty() { "{source}." } else { "{source}, repeated by {terms.joined(echoes)}." }
}
