// The page's state. Only a crossing's number and its moves are kept, and the rest is replayed.
import json { Json }
import storage
import ./rules/journey { Move, replay }
import ./rules/world { Seed }

data Saved { seed: Seed = 1, has_begun: Bool = false, moves: List<Move> = [] }
Saved is Json

live saved = storage.slot("hearsay-crossing", Saved {})

pub live seed = @saved.value.seed
pub live has_begun = @saved.value.has_begun
live salt = world.generate(@seed)
pub live current = replay(@salt, @saved.value.moves)
pub live witnesses = @current.witnesses()
pub live sailed = @current.log.map(passage => passage.leg)

pub fn begin(number: Seed) {
  @saved.set(Saved { seed: number, has_begun: true })
  start_at_top()
}

pub fn leave() {
  @saved.set(Saved {})
  start_at_top()
}

pub fn play(move: Move) {
  if not @current.allows(move) { return }

  // Another tab may have begun another crossing, without this one hearing of it.
  number = @seed
  @saved.change(it => if it.seed == number { it.moves.push(move) })
}

// Plays a move that leads to another screen.
pub fn turn_page(move: Move) {
  play(move)
  start_at_top()
}

fn start_at_top() {
  Window.focus("heading")
  Window.scroll_to("top")
}
