// What the partner was hoping for on each of its turns, which it may only say once the game is
// over.
import ./forecast { forecast }
import ./half { Piece }
import ./plans { hope_after, plan_toward }
import ./progress { Progress }
import ./reach { Plan }

// `plan` is how the partner meant to end at its flag. It's none unless it chose to fly one.
pub data Recollection { piece: Piece, went_along: Bool, plan: Plan? }

pub fn recollections(progress: Progress) -> List<Recollection> {
  claim if progress.game().ending() is none { result.is_empty() }

  game = progress.game()
  var found = List<Recollection>()
  if game.ending() is none { return found }

  for round, piece in game.half(:partner).pieces {
    turn = 2 * round + 1
    seat = progress.game_before(turn).seat(:partner)
    (worths, play) = (forecast(seat), progress.plays[turn])
    went_along = piece.play.goes_along_with(seat.other)
    hope = if went_along and piece.flag is some(height) {
      plan_toward(height, seat, worths, play)
    } else {
      hope_after(seat, worths, play)
    }

    is_flagged = hope is some(plan) and piece.play.signal == :fly(plan.height)
    found.push(Recollection { piece, went_along, plan: if is_flagged { hope } else { none } })
  }

  found
}
