// What the partner was hoping for on each of its turns, which it may only say once the game is
// over.
import ./forecast { forecast }
import ./half { Piece }
import ./plans { hope_after }
import ./progress { Progress }
import ./reach { Plan }

// `plan` is how the partner meant to end at its flag. It's none unless it chose to fly one.
pub data Recollection { piece: Piece, plan: Plan? }

pub fn recollections(progress: Progress) -> List<Recollection> {
  claim if progress.game().ending() is none { result.is_empty() }

  game = progress.game()
  var found = List<Recollection>()
  if game.ending() is none { return found }

  for round, piece in game.half(:partner).pieces {
    turn = 2 * round + 1
    seat = progress.game_before(turn).seat(:partner)
    hope = hope_after(seat, forecast(seat), progress.plays[turn])
    is_flagged = hope is some(plan) and piece.signal == :fly(plan.height)
    found.push(Recollection { piece, plan: if is_flagged { hope } else { none } })
  }

  found
}
