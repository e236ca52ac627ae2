import widgets/dialog
import ./game
import ./rules/hindsight
import ./rules/journey
import ./rules/maps
import ./rules/rumors
import ./rules/terrain
import ./rules/world
import ./screens/camp { Evening }
import ./screens/journal { Journal }
import ./screens/passage { PassageStory }
import ./screens/reckoning { Reckoning }
import ./screens/top_bar { TopBar }
import ./screens/welcome { Welcome }

// Only the journal asks where a story really began.
claim never uses rumors.Rumors.root except [Journal]
claim never uses hindsight.stories except [Journal]

// The screens get a fire's answers from the notebook, so they can't ask a question for nothing.
claim never uses world.World.talk except [journey.replay]

// Before the journal, the terrain is read only to make the world, to sail, and to tell what was
// seen.
claim never uses terrain.Terrain.condition except [
  Journal,
  world.generate,
  journey.Journey.play,
  journey.Journey.is_exposed,
  maps.working,
  Reckoning,
]

view Page() {
  is_night = game.has_begun and game.current.phase == :camp

  <div id="top" class="screen" class.dark={is_night} class.light={not is_night}>
    if game.has_begun { <Crossing/> } else { <Welcome/> }
    <dialog.ConfirmDialog/>
  </div>
}

view Crossing() {
  <TopBar/>
  match game.current.phase {
    :camp => <Evening key="{game.seed} {game.current.wagon.camp.name}"/>
    :passage => if game.current.log.last() is some(latest) { <PassageStory passage={latest}/> }
    :journal => <Journal key={game.place}/>
  }
}
