import ./game
import ./screens/welcome { Welcome }

view Page() {
  if game.has_begun {
    <main class="screen dark"><h1>{game.current.wagon.camp.label}</h1></main>
  } else {
    <Welcome/>
  }
}
