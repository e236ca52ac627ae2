// An evening in camp.
import icons { Icon }
import ../art/map_marks { MapKey }
import ../art/night_scene { NightScene }
import ../art/salt_map { SaltMap }
import ../game
import ../rules/chart { Topic, last_stage }
import ../rules/journey { evening_minutes, mending_minutes, tracing_minutes }
import ../rules/maps
import ../rules/wagon { full_hull }
import ../words/counsel
import ../words/places
import ../words/terms { duration }
import ./clicks { is_deliberate }
import ./routes { Routes }
import ./talk { Talk }

pub view Evening() {
  var chosen: Topic? = none
  live here = game.current.wagon.camp

  fn choose(topic: Topic) {
    game.play(:ask(topic))
    @chosen = topic

    // On a narrow screen the answers are out of sight of the questions.
    if Window.matches_media("(max-width: 60rem)") { Window.scroll_to("fire") }
  }

  // Another tab may have spent the evening, so a question that was pressed may not have been asked.
  asked = game.current.asked
  shown = asked.first_where(topic => topic == @chosen) else asked.last() else return
  world = game.current.world
  said = game.current.notebook.heard
    .map(id => world.rumors.reports[id])
    .filter(report => report.topic == shown)

  <main class="camp">
    <div class="arrival">
      <h1 id="heading" tabindex="-1">{@here.label}</h1>
      <p class="eyebrow">"Camp {@here.stage + 1} of {last_stage}"</p>
      <p class="faint about">{places.describe(@here)}</p>
    </div>
    <div id="fire" class="fire">
      <NightScene
        company={world.company(@here)}
        said={said}
        liars={game.liars}
        minutes_left={game.current.minutes_left}
      />
      <Hours/>
      if game.current.log.is_empty() and game.current.asked.size == 1 {
        <p class="first-hint">
          if said.any(report => report.condition != said[0].condition) {
            "You’ve walked in on an argument. "
          }
          "Try “Says who?” on those who agree, or ask about another leg. Sail when you’ve heard enough."
        </p>
      }
      <Talk topic={shown}/>
    </div>
    <div class="plans">
      <Routes shown={shown} on.choose={choose(value)}/>
      <Counsel/>
      <SaltMap
        label="Ilse’s map"
        readings={maps.working(game.current)}
        sailed={game.sailed}
        reached={@here}
      />
      <MapKey/>
    </div>
  </main>
}

view Hours() {
  live left = game.current.minutes_left

  <div class="hours">
    <b class="left">
      if @left == 0 { "The fire is out" } else { "{duration(@left)} till midnight" }
    </b>
    <div class="wick" aria-hidden="true">
      for minute in 0..evening_minutes by tracing_minutes {
        <span class.unburnt={minute < @left}></span>
      }
    </div>
    if game.current.wagon.hull < full_hull {
      <button
        class="small"
        disabled={not game.current.allows(:mend)}
        on.click={if is_deliberate(event) { game.play(:mend) }}
      >
        <Icon name={icons.hammer}/>"Mend a timber, {duration(mending_minutes)}"
      </button>
    }
  </div>
}

view Counsel() {
  leg = game.current.advice() else return

  <div class="counsel">
    <Icon name={icons.compass}/>
    <p>
      <b>"Ilse, your navigator: "</b>
      <i>
        "“{counsel.explain(leg, game.witnesses, game.current.wagon)}"
        if game.current.warning() is some(kind) {
          " " <strong class="bad">{counsel.warning(kind, leg, game.witnesses)}</strong>
        }
        "”"
      </i>
    </p>
  </div>
}
