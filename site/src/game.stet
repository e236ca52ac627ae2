// The page's state. Only a crossing's number and its moves are kept, and the rest is replayed.
import json { Json }
import storage
import ./rules/book
import ./rules/journey { Move, replay }
import ./rules/world { Seed }

pub data Saved { seed: Seed = 1, has_begun: Bool = false, moves: List<Move> = [] }
Saved is Json

live saved = storage.slot("hearsay-crossing", Saved {})

pub live place = @saved.value
pub live seed = @saved.value.seed
pub live has_begun = @saved.value.has_begun
live world = world.generate(@seed)
pub live current = replay(@world, @saved.value.moves)
pub live witnesses = @current.witnesses()
pub live entries = book.entries(@current)
pub live liars = @current.caught_liars()
pub live sailed = @current.log.map(passage => passage.leg)

pub fn begin(number: Seed) {
  save(Saved { seed: number, has_begun: true })
  start_at_top()
}

pub fn leave() {
  save(Saved {})
  start_at_top()
}

pub fn play(move: Move) {
  if @current.allows(move) { save(Saved { ..@place, moves: @place.moves + [move] }) }
}

// Plays a move that leads to another screen.
pub fn turn_page(move: Move) {
  play(move)
  start_at_top()
}

// Another tab may have moved on without this one hearing of it. Then the player chose from a screen
// that was out of date, so the choice is dropped and this tab catches up.
fn save(next: Saved) {
  shown = @place
  @saved.change(it => if it == shown { it = next })
}

fn start_at_top() {
  Window.focus("heading")
  Window.scroll_to("top")
}
