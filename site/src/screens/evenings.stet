// The journal's pages for each evening, where every report is followed back to its beginning.
import icons { Icon }
import widgets/tabs
import ../art/liar_mark { LiarMark }
import ../art/lineage { Lineage }
import ../art/subject_icon { icon_for }
import ../game
import ../rules/chart { Camp, Condition, Topic }
import ../rules/hindsight { Story }
import ../words/sources
import ../words/terms { adjective }

pub view Evenings(stories: [Story], trusted: Map<Topic, Condition>) {
  var chosen = Camp.last_grass

  <section class="evenings">
    <h2>"Where every story began"</h2>
    <tabs.Tabs
      id="evenings"
      aria-label="Evenings"
      items={game.sailed.map(leg => leg.from)}
      selected={@chosen}
      on.select={@chosen = value}
    >
      view label(camp) { {camp.label} }
    </tabs.Tabs>
    <tabs.Panel id="evenings" class="topics">
      for topic in @chosen.topics().filter(topic => game.current.asked.has(topic))
          key terms.topic_name(topic) {
        <Matter
          topic={topic}
          stories={stories.filter(story => story.witness.topic == topic)}
          on_trust={trusted.get(topic)}
        />
      }
    </tabs.Panel>
  </section>
}

view Matter(topic: Topic, stories: [Story], on_trust: Condition?) {
  truth = game.current.world.terrain.condition(topic)

  <div class="matter">
    <h3>
      <Icon name={icon_for(topic.subject())}/>
      " The {terms.topic_name(topic)} was "
      <span class={truth.name}>{adjective(topic.subject(), truth)}</span>
    </h3>
    if on_trust is some(said) {
      <div class="on-trust">
        <Icon name={icons.diamond}/>
        " You took it on trust that it was {adjective(topic.subject(), said)}."
      </div>
    }
    <ul>
      for story in stories key story.witness.source {
        <li>
          <p>
            <span class="verdict {story.verdict.name}">{story.verdict.name}</span>
            " {beginning(story)}"
            if game.liars.has(story.author) { <LiarMark/> }
            if story.was_traced { <span class="faint">" You traced this one."</span> }
          </p>
          if story.witness.voices != [story.witness.source] {
            <Lineage
              rumors={game.current.world.rumors}
              source={story.witness.source}
              voices={story.witness.voices}
              liars={game.liars}
            />
          }
        </li>
      }
    </ul>
  </div>
}

fn beginning(story: Story) -> Text {
  who = "{story.author.name.label} the {story.author.trade.label}"
  word = adjective(story.witness.topic.subject(), story.witness.condition)
  match game.current.world.rumors.origin(story.witness.source) {
    :sighting(sight) => "{who} saw it {sources.manner(sight)}, and called it {word}."
    :lie => "{who} knew better, and called it {word}."
  }
}
