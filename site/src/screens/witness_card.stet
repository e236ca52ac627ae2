// One witness: the voices that repeat it, and what's known of where it began.
import icons { Icon }
import ../art/liar_mark { LiarMark }
import ../art/lineage { Lineage }
import ../art/portrait { Portrait }
import ../game
import ../rules/journey { tracing_minutes }
import ../rules/notebook { Witness }
import ../rules/rumors { ReportId }
import ../rules/travelers
import ../words/sources
import ../words/speech
import ../words/terms { adjective }
import ./clicks { is_deliberate }

pub view WitnessCard(witness: Witness) {
  source = game.current.world.rumors.reports[witness.source].teller

  <li
    class="witness says-{witness.condition.name}"
    class.doubted={witness.is_doubted}
    class.believed={witness.is_believed}
    class.wary-of={witness.is_left_out_by_wariness}
  >
    <div class="voices">
      for id in witness.voices { <Voice id={id}/> }
    </div>
    <div class="believe-or-doubt">
      <button
        class="small believe"
        aria-label="Believe {source.name.label}"
        aria-pressed={witness.is_believed}
        on.click={game.play(:believe(witness.voices[0], not witness.is_believed))}
      >
        if witness.is_believed { "Believed" } else { "Believe" }
      </button>
      <button
        class="small doubt"
        aria-label="Doubt {source.name.label}"
        aria-pressed={witness.is_doubted}
        on.click={game.play(:doubt(witness.voices[0], not witness.is_doubted))}
      >
        if witness.is_doubted { "Doubted" } else { "Doubt" }
      </button>
    </div>
    if witness.voices.any(id => game.current.notebook.traced.has(id)) {
      <Source witness={witness}/>
    }
    if witness.is_left_out_by_wariness {
      <p class="left-out">
        <b>"Left out: "</b>
        "you’re wary of {source.name.label} the {source.trade.label}, who profits by this story."
      </p>
    }
  </li>
}

view Voice(id: ReportId) {
  report = game.current.world.rumors.reports[id]
  (teller, subject) = (report.teller, report.topic.subject())
  turn = game.current.notebook.heard.find(id) else return

  <div class="voice">
    <Portrait traveler={teller}/>
    <div class="said">
      <p class="who">
        <b>{teller.name.label}</b>
        <span class="faint">", {teller.trade.label}, says "</span>
        <b class={report.condition.name}>{adjective(subject, report.condition)}</b>
        if game.liars.has(teller) { <LiarMark/> }
      </p>
      <p class="quote">"“{speech.statement(subject, report.condition, turn)}”"</p>
      if game.current.notebook.traced.has(id) {
        <p class="answer">"“{sources.answer(game.current.world.rumors, id)}”"</p>
      }
    </div>
    if not game.current.notebook.traced.has(id) {
      <button
        class="small trace"
        aria-label="Says who, {teller.name.label}?"
        disabled={not game.current.allows(:trace(id))}
        on.click={if is_deliberate(event) { game.play(:trace(id)) }}
      >
        "Says who?" <span class="faint">"{tracing_minutes} min"</span>
      </button>
    }
  </div>
}

view Source(witness: Witness) {
  report = game.current.world.rumors.reports[witness.source]
  (name, trade) = (report.teller.name.label, report.teller.trade)

  <div class="source">
    if witness.voices != [witness.source] {
      <Lineage
        rumors={game.current.world.rumors}
        source={witness.source}
        voices={witness.voices}
        liars={game.liars}
      />
    }
    <div class="findings">
      if witness.voices.size > 1 {
        <p class="echo">"{witness.voices.size} voices, one witness."</p>
      }
      if game.current.notebook.account(game.current.world.rumors, witness.source) is some(sight) {
        <p>"It began with {name} the {trade.label}."</p>
        match sight {
          :from_afar => <Caution text="At that distance, it could be a mirage."/>
          :before_storm => <Caution text="The storm may have changed it."/>
          :close => if travelers.profits(trade, report.topic.subject(), report.condition)
              and sources.motive(trade) is some(motive) {
            <Caution text={motive}/>
          }
        }
      } else {
        <p>"The trail goes back as far as {name}."</p>
      }
      if game.liars.has(report.teller) {
        <Caution text="You’ve caught {name} lying before."/>
      }
    </div>
  </div>
}

view Caution(text: Str) {
  <p class="caution"><Icon name={icons.triangle_alert}/>" {text}"</p>
}
