// What you're told that a play would lead to, before you make it.
import ./game { Game, Misfit, Seat, misfit }
import ./half { Play }
import ./join { Join }

pub type Outlook =
  | refused(Misfit)
  | tips
  | stays(height: Int)
  | extends(height: Int, gap: Int)
  | joins(step: Int)

pub fn outlook(seat: Seat, play: Play) -> Outlook {
  (now, next) = (seat.own.tip, seat.own.tip.after(play))
  if play.use == :build and misfit(play.card, now, seat.gap) is some(reason) {
    return :refused(reason)
  }

  if seat.own.would_tip(play) { return :tips }
  gap = seat.gap - (next.reach - now.reach)
  match play.use {
    :hang => :stays(now.height)
    :build if gap > 0 => :extends(next.height, gap)
    :build => :joins((next.height - seat.other.tip.height).abs())
  }
}

// You're warned exactly when your tower would fall, and all else that you're told comes true.
pub proof fn an_outlook_comes_true(game: Game, play: Play) {
  require game.to_play() == :you and game.seat(:you).hand.has(play.card)

  spec told = outlook(game.seat(:you), play)
  claim (told is :refused(_)) == (game.after(play) is none)
  claim if game.after(play) is some(next) { (told == :tips) == (next.ending() == :tipped(:you)) }
  claim if game.after(play) is some(next) {
    next.half(:you).flag() == game.seat(:you).own.tip.flag_of(play)
  }

  claim if game.after(play) is some(next) {
    match told {
      :stays(height) => next.join() == game.join() and next.half(:you).tip.height == height
      :extends(height, gap) => next.half(:you).tip.height == height
        and next.join().gap == gap
        and 0 < gap < game.join().gap
      :joins(step) => next.ending() == :graded(Join { gap: 0, step })
      :refused(_) | :tips => true
    }
  }
}
