// The plays that the partner picks from, and what it needs to know of each.
import ./game { Seat }
import ./half { Play, Signal }
import ./reach { means_of }
import ./terms { goes_on, leaves_a_safe_play }

// The partner picks a play first and its flag afterward. Until then the play needs some signal, and
// has this one, which the partner never makes.
const no_flag_yet = Signal.follow_card

pub spec fn unflagged(play: Play) -> Play { Play { ..play, signal: no_flag_yet } }

// A tie goes to the play that's earlier in this list.
pub fn allowed_plays(seat: Seat) -> List<Play> {
  claim every play in result { seat.allows(play) }
  claim every play: Play { result.has(unflagged(play)) == seat.allows(play) }

  builds = seat.hand.map(card => Play { card, use: :build, signal: no_flag_yet })
  hangs = seat.hand.map(card => Play { card, use: :hang, signal: no_flag_yet })
  (builds + hangs).filter(play => seat.allows(play))
}

pub fn ends_game(seat: Seat, play: Play) -> Bool {
  proved require seat.is_in_bounds() and seat.allows(play)
  claim result == not goes_on(seat, play)

  means_of(seat).after(play).gap == 0 or seat.turns_left == 1 or seat.own.would_tip(play)
}

pub fn ways_to_go_on(seat: Seat) -> List<Play> {
  proved require seat.is_in_bounds()
  claim every play in result { goes_on(seat, play) }
  claim every play: Play {
    if goes_on(seat, play) { result.has(unflagged(play)) }
  }

  allowed = allowed_plays(seat)
  prove every play: Play {
    if goes_on(seat, play) {
      allowed.has(unflagged(play)) and goes_on(seat, unflagged(play))
    }
  }

  ways = allowed.filter(play => not ends_game(seat, play))
  prove every play in allowed {
    if goes_on(seat, play) { ways.has(play) }
  }

  ways
}

// Whether a card that's kept after this play could be played safely on the next turn.
pub fn keeps_a_safe_play(seat: Seat, play: Play) -> Bool {
  proved require seat.is_in_bounds() and seat.allows(play)
  claim result == leaves_a_safe_play(seat, play)

  means_of(seat).after(play).has_safe_play()
}
