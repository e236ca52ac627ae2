// The end of a crossing, with the rumored map beside the true one.
import ../art/map_marks { MapKey }
import ../art/salt_map { SaltMap }
import ../game
import ../rules/best_route
import ../rules/chart { Condition, Leg, Topic }
import ../rules/hindsight
import ../rules/maps
import ../words/endings
import ../words/terms
import ./evenings { Evenings }
import ./ledger { Ledger }

pub view Journal() {
  live stories = hindsight.stories(game.current)
  live trusted = maps.trusted(game.current)

  stores = game.current.wagon
  ending = stores.ending else return

  <main class="journal">
    <div class="ending">
      <p class="eyebrow">"The journal of crossing no. {game.seed}"</p>
      <h1 id="heading" tabindex="-1">{endings.title(ending, stores)}</h1>
      <p class="epilogue">{endings.epilogue(ending, stores)}</p>
    </div>
    <Maps trusted={@trusted}/>
    <Evenings stories={@stories} trusted={@trusted}/>
    <Ledger cast={game.current.world.cast} stories={@stories}/>
    <div class="again">
      <button class="primary" on.click={game.leave()}>"A new crossing"</button>
      <button on.click={game.begin(game.seed)}>"Cross this salt again"</button>
    </div>
  </main>
}

view Maps(trusted: Map<Topic, Condition>) {
  live rumored = maps.rumored(game.current)
  live errors = maps.errors(game.current)
  live best = best_route.find(game.current.world.terrain)

  reached = game.current.wagon.camp
  settled = @rumored.count((_, reading) => reading is :good | :bad)
  borne_out = trusted.count((topic, said) => said == game.current.world.terrain.condition(topic))
  was_quickest = game.current.wagon.ending == :in_time and game.current.wagon.days == @best?.days
  quickest: List<Leg> = if not was_quickest and @best is some(route) { route.legs } else { [] }

  <div class="maps">
    <figure class="rumored">
      <h2>"The salt as it was told"</h2>
      <SaltMap
        label="The rumored map"
        readings={@rumored}
        sailed={game.sailed}
        reached={reached}
        errors={@errors}
        trusted={trusted.keys()}
      />
      <figcaption>
        "You heard talk of {@rumored.size.with_noun("thing", "things")}. Ilse’s count had "
        "{settled - @errors.size} right, {@errors.size} wrong and {@rumored.size - settled} undecided."
        if trusted.size > 0 {
          " You took {trusted.size.with_noun("thing", "things")} on trust, and were right about {borne_out}."
        }
      </figcaption>
    </figure>
    <figure class="actual">
      <h2>"The salt as it was"</h2>
      <SaltMap
        label="The true map"
        readings={maps.actual(game.current.world.terrain)}
        sailed={game.sailed}
        reached={reached}
        errors={@errors}
        quickest={quickest}
      />
      if @best is some(route) {
        <figcaption>
          if was_quickest {
            "Nobody could have crossed it faster."
          } else {
            "It could be done in {route.days} days, by {terms.joined(route.legs.map(leg => Text(leg.to.label)))}."
          }
        </figcaption>
      }
    </figure>
    <div class="both">
      <MapKey
        has_errors={true}
        has_trust={trusted.size > 0}
        has_quickest={not quickest.is_empty()}
      />
    </div>
  </div>
}
