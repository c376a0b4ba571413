// What the player has done on a site. The page keeps this list and works the camp out from it, so
// Undo only has to drop the last move, and nothing that's loaded can get round the rules.
import json { Json }
import ./camp { Camp }
import ./ground { Ground }

pub type Move = pitch(number: Int, name: Text) | strike(number: Int) | strike_all
pub Move is Json

// A move that the rules refuse does nothing, just as it would have when it was made.
pub fn after(take camp: Camp, move: Move) -> Camp {
  claim identical(result.ground, old camp.ground)

  match move {
    :pitch(number, name) => if 0 <= number < camp.ground.pitches.size {
      _ = camp.pitch(number, name)
    }
    :strike(number) => camp.strike(number)
    :strike_all => camp = Camp(copy camp.ground)
  }

  camp
}

pub fn replay(land: Ground, moves: [Move]) -> Camp {
  claim identical(result.ground, land)

  var camp = Camp(land)
  for move in moves { camp = after(camp, move) }
  camp
}

// Replaying a list with one more move in it is the same as making that move.
pub proof fn replay_ends_with_the_last_move(land: Ground, moves: [Move], more: [Move]) {
  require more.size == moves.size + 1 and more[..moves.size] == moves
  claim if replay(land, more) returns last {
    replay(land, moves) returns _
      and after(replay(land, moves), more[moves.size]) returns _
      and identical(last, after(replay(land, moves), more[moves.size]))
  } by {
    prove every count in 0..more.size {
      replay.given(land, moves).reaches(count)
        and identical(
          replay.given(land, moves).after(count).camp,
          replay.given(land, more).after(count).camp,
        )
    }
  }
}
