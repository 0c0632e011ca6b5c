// What the partner was hoping for on each of its turns, which it may only say once the game is
// over.
import ./half { Piece }
import ./partner { plan_behind }
import ./progress { Progress }
import ./reach { Plan }

// `plan` is how the partner meant to end at its flag. It's none unless it chose to fly one.
pub data Recollection { piece: Piece, went_along: Bool, plan: Plan? }

pub fn recollections(progress: Progress) -> List<Recollection> {
  claim if progress.game().ending() is none { result.is_empty() }

  game = progress.game()
  var found = List<Recollection>()
  if game.ending() is none { return found }

  for round, piece in game.half(:partner).pieces {
    turn = 2 * round + 1
    seat = progress.game_before(turn).seat(:partner)
    play = progress.plays[turn]
    went_along = play.goes_along_with(seat.other)
    found.push(Recollection { piece, went_along, plan: plan_behind(seat, play) })
  }

  found
}
