// What the partner was hoping for on each of its turns, which it may only say once the game is
// over.
import ./forecast { forecast }
import ./half { Piece }
import ./plans { appraise }
import ./progress { Progress }

// `hope` is none if the partner saw no way to earn a star.
pub data Recollection { piece: Piece, hope: Int? }

pub fn recollections(progress: Progress) -> List<Recollection> {
  claim if progress.game().ending() is none { result.is_empty() }

  game = progress.game()
  var found = List<Recollection>()
  if game.ending() is none { return found }

  for round, piece in game.half(:partner).pieces {
    turn = 2 * round + 1
    seat = progress.game_before(turn).seat(:partner)
    found.push(Recollection {
      piece,
      hope: appraise(seat, forecast(seat), progress.plays[turn]).hope,
    })
  }

  found
}
