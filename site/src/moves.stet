// What the player has done on a site. The page keeps this list and works the camp out from it, so
// Undo only has to drop the last move, and nothing that's loaded can get round the rules.
import json { Json }
import ./camp { Camp }
import ./ground { Ground }

pub type Move = pitch(number: Int, name: Text) | strike(number: Int) | strike_all
pub Move is Json

// A move that the rules refuse does nothing, just as it would have when it was made.
pub fn replay(land: Ground, moves: [Move]) -> Camp {
  var camp = Camp(land)
  for move in moves {
    match move {
      :pitch(number, name) => if 0 <= number < land.pitches.size { _ = camp.pitch(number, name) }
      :strike(number) => camp.strike(number)
      :strike_all => camp = Camp(copy land)
    }
  }

  camp
}
