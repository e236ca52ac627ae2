// The answers to one question, sorted into witnesses.
import ../art/portrait { Portrait }
import ../game
import ../rules/chart { Topic }
import ../rules/navigator
import ../rules/notebook { Witness }
import ../rules/rumors { ReportId }
import ../words/speech
import ../words/terms { adjective }

pub view Talk(topic: Topic) {
  live witnesses = game.witnesses.filter(witness => witness.topic == topic)

  tally = navigator.tally(@witnesses, topic)
  voices = @witnesses.sum(witness => Int(witness.voices.size))

  <section class="talk" tabindex="-1" aria-label="Answers">
    <h2>"“{speech.question(topic)}”"</h2>
    <p class="count" role="status">
      "From {voices.with_noun("voice", "voices")}, Ilse counts "
      "{(tally.good + tally.bad).with_noun("witness", "witnesses")}: "
      <b class="good">"{tally.good} for {adjective(topic.subject(), :good)}"</b>
      ", "
      <b class="bad">"{tally.bad} for {adjective(topic.subject(), :bad)}"</b>
      "."
    </p>
    <ul>
      for witness in @witnesses { <WitnessCard witness={witness}/> }
    </ul>
  </section>
}

view WitnessCard(witness: Witness) {
  <li class="witness says-{witness.condition.name}">
    for id in witness.voices { <Voice id={id}/> }
  </li>
}

view Voice(id: ReportId) {
  report = game.current.world.rumors.reports[id]
  (teller, subject) = (report.teller, report.topic.subject())
  turn = game.current.notebook.heard.find(id) else return

  <div class="voice">
    <Portrait traveler={teller}/>
    <div class="said">
      <p class="who">
        <b>{teller.name.label}</b>
        <span class="faint">", {teller.trade.label}, says "</span>
        <b class={report.condition.name}>{adjective(subject, report.condition)}</b>
      </p>
      <p class="quote">"“{speech.statement(subject, report.condition, turn)}”"</p>
    </div>
  </div>
}
