// Last night's talk, held up against what the crew has now seen.
import icons { Icon }
import ../art/liar_mark { LiarMark }
import ../art/subject_icon { icon_for }
import ../game
import ../rules/chart { Topic }
import ../rules/notebook { Witness }
import ../rules/rumors { ReportId }
import ../words/terms { adjective }

pub view Reckoning(seen: [Topic]) {
  <section class="reckoning">
    <h2 class="eyebrow">"Who told you true"</h2>
    for topic in seen key topic.subject() { <Finding topic={topic}/> }
  </section>
}

view Finding(topic: Topic) {
  (subject, truth) = (topic.subject(), game.current.world.terrain.condition(topic))
  witnesses = game.witnesses.filter(witness => witness.topic == topic)

  <div class="finding">
    <h3 class={truth.name}>
      <Icon name={icon_for(subject)}/>"The {subject.name} was {adjective(subject, truth)}"
    </h3>
    <ul>
      if witnesses.is_empty() { <li class="faint">"You never asked."</li> }
      for witness in witnesses.sorted_by(witness => witness.condition != truth) {
        <li>
          if witness.condition == truth {
            <b class="good">"Right: "</b>
          } else {
            <b class="bad">"Wrong: "</b>
          }
          <Credit witness={witness}/>
          if game.current.is_exposed(witness) { <b>" That was a lie."</b> }
        </li>
      }
    </ul>
  </div>
}

view Credit(witness: Witness) {
  echoes = witness.voices.filter(id => id != witness.source)

  <Teller id={witness.source}/>
  for at, id in echoes key id {
    if at == 0 { ", repeated by " } else if at == echoes.size - 1 { " and " } else { ", " }
    <Teller id={id}/>
  }
  "."
}

view Teller(id: ReportId) {
  teller = game.current.world.rumors.reports[id].teller

  {teller.name.label}
  if game.liars.has(teller) { <LiarMark/> }
}
