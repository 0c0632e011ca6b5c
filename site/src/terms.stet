// The terms that the claims about the partner are stated in. They're written apart from the code
// that they check, so that one slip can't change both.
import ./forecast { Grid, forecast }
import ./game { Seat }
import ./half { Play }
import ./plans { hope_after }
import ./reach { means_of }

// Whether this play is safe, and leaves the game going.
pub spec fn goes_on(seat: Seat, play: Play) -> Bool {
  seat.allows(play)
    and not seat.own.would_tip(play)
    and means_of(seat).after(play).gap > 0
    and seat.turns_left != 1
}

// Whether this play goes on, and keeps the height within reach.
pub spec fn leaves_open(height: Int, seat: Seat, play: Play) -> Bool {
  goes_on(seat, play)
    and any plays: List<Play> { means_of(seat).after(play).could_play(plays, height) }
}

// Whether a card that's kept after this play could be played safely on the next turn, with the gap
// as it then stands.
pub spec fn leaves_a_safe_play(seat: Seat, play: Play) -> Bool {
  means = means_of(seat).after(play)
  any next: Play {
    means.hand.has(next.card)
      and (next.use == :hang
        or (next.card.length <= means.gap and 1 <= means.tip.height + next.card.rise <= 9))
      and -seat.own.limit <= means.tip.after(next).load <= seat.own.limit
  }
}

// This is opaque because the proof of the partner's turn can't take in the planner for every play.
pub spec fn leaves_a_plan(seat: Seat, worths: Grid, play: Play) -> Bool {
  opaque

  hope_after(seat, worths, play) is not none
}

// Whether no play that goes on would leave a plan, and this one leaves a safe play if any does.
pub spec fn is_last_resort(seat: Seat, chosen: Play) -> Bool {
  opaque

  every play: Play {
    if goes_on(seat, play) {
      not leaves_a_plan(seat, forecast(seat), play)
        and (leaves_a_safe_play(seat, chosen) or not leaves_a_safe_play(seat, play))
    }
  }
}

// Whether a play that ends the game flags where the half ends, or lowers the flag for no star.
pub spec fn flags_the_result(seat: Seat, play: Play) -> Bool {
  means = means_of(seat).after(play)
  step = (means.tip.height - seat.other.tip.height).abs()
  if seat.own.would_tip(play) or means.gap > 1 or means.gap + step > 2 {
    play.signal == :lower
  } else {
    play.signal is :fly(height) and height == means.tip.height
  }
}
