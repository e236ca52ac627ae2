import widgets/dialog
import ./game
import ./screens/camp { Evening }
import ./screens/journal { Journal }
import ./screens/passage { PassageStory }
import ./screens/top_bar { TopBar }
import ./screens/welcome { Welcome }

view Page() {
  is_night = game.has_begun and game.current.phase == :camp

  <div id="top" class="screen" class.dark={is_night} class.light={not is_night}>
    if game.has_begun { <Crossing/> } else { <Welcome/> }
    <dialog.ConfirmDialog/>
  </div>
}

view Crossing() {
  <TopBar/>
  match game.current.phase {
    :camp => <Evening key="{game.seed} {game.current.wagon.camp.name}"/>
    :passage => if game.current.log.last() is some(latest) { <PassageStory passage={latest}/> }
    :journal => <Journal/>
  }
}
