// The answers to one question, sorted into witnesses.
import ../game
import ../rules/chart { Topic }
import ../rules/navigator
import ../words/speech
import ../words/terms { adjective }
import ./witness_card { WitnessCard }

pub view Talk(topic: Topic) {
  live witnesses = game.witnesses.filter(witness => witness.topic == topic)

  tally = navigator.tally(@witnesses, topic)
  doubted = @witnesses.count(witness => witness.is_doubted)
  wary_of = @witnesses.count(witness => witness.is_left_out_by_wariness and not witness.is_doubted)
  voices = @witnesses.sum(witness => Int(witness.voices.size))

  <section class="talk" tabindex="-1" aria-label="Answers">
    <h2>"“{speech.question(topic)}”"</h2>
    <p class="count" role="status">
      "From {voices.with_noun("voice", "voices")}, Ilse counts "
      "{(tally.good + tally.bad).with_noun("witness", "witnesses")}: "
      <b class="good">"{tally.good} for {adjective(topic.subject(), :good)}"</b>
      ", "
      <b class="bad">"{tally.bad} for {adjective(topic.subject(), :bad)}"</b>
      "."
      if doubted + wary_of > 0 { " She leaves out {left_out(doubted, wary_of)}." }
    </p>
    <ul>
      for witness in @witnesses { <WitnessCard witness={witness}/> }
    </ul>
  </section>
}

fn left_out(doubted: Int, wary_of: Int) -> Text {
  var groups = List<Text>()
  if doubted > 0 { groups.push("the {doubted} that you doubt") }
  if wary_of > 0 { groups.push("the {wary_of} that you’re wary of") }
  terms.joined(groups)
}
