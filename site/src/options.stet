// The plays that the partner picks from, and what it needs to know of each.
import ./forecast { Grid, covers_river }
import ./game { Seat }
import ./half { Play, Signal }
import ./plans { hope_after }
import ./reach { means_of }
import ./terms { goes_on, leaves_a_plan, leaves_a_safe_play }

// The partner picks a play first and its flag afterward. Until then the play needs some signal, and
// has this one. It's always replaced, since the partner's flag never follows its card.
const no_flag_yet = Signal.follow_card

pub spec fn unflagged(play: Play) -> Play { Play { ..play, signal: no_flag_yet } }

// Whether these plays are all allowed, and miss none that would leave the game going.
pub spec fn are_options(seat: Seat, plays: [Play]) -> Bool {
  are_allowed = every play in plays { seat.allows(play) }
  are_allowed and every play: Play {
    if goes_on(seat, play) { plays.has(unflagged(play)) }
  }
}

// A tie goes to the play that's earlier in this list.
fn allowed_plays(seat: Seat) -> List<Play> {
  claim every play in result { seat.allows(play) }
  claim every play: Play { result.has(unflagged(play)) == seat.allows(play) }

  builds = seat.hand.map(card => Play { card, use: :build, signal: no_flag_yet })
  hangs = seat.hand.map(card => Play { card, use: :hang, signal: no_flag_yet })
  (builds + hangs).filter(play => seat.allows(play))
}

// The plays that leave the tower standing, or all that are allowed if none does.
pub fn options_of(seat: Seat) -> List<Play> {
  spec has_safe_play = any play: Play { seat.allows(play) and not seat.own.would_tip(play) }
  claim result.is_empty() == seat.hand.is_empty() and are_options(seat, result)
  claim if has_safe_play {
    every play in result { not seat.own.would_tip(play) }
  }

  allowed = allowed_plays(seat)
  safe = allowed.filter(play => not seat.own.would_tip(play))
  if safe.is_empty() { allowed } else { safe }
}

pub fn ends_game(seat: Seat, play: Play) -> Bool {
  proved require seat.is_in_bounds() and seat.allows(play)
  claim result == not goes_on(seat, play)

  means_of(seat).after(play).gap == 0 or seat.turns_left == 1 or seat.own.would_tip(play)
}

// Those of these plays that leave the game going, in order.
pub fn ways_to_go_on(seat: Seat, plays: [Play]) -> List<Play> {
  proved require seat.is_in_bounds() and are_options(seat, plays)
  claim every play in result { goes_on(seat, play) }
  claim every play: Play {
    if goes_on(seat, play) { result.has(unflagged(play)) }
  }

  ways = plays.filter(play => not ends_game(seat, play))
  prove every play in plays {
    if goes_on(seat, play) { ways.has(play) }
  }

  prove every play: Play {
    if goes_on(seat, play) { goes_on(seat, unflagged(play)) }
  }

  ways
}

// Whether a card that's kept after this play could be played safely on the next turn.
pub fn keeps_a_safe_play(seat: Seat, play: Play) -> Bool {
  proved require seat.is_in_bounds() and seat.allows(play)
  claim result == leaves_a_safe_play(seat, play)

  means_of(seat).after(play).has_safe_play()
}

pub fn first_with_a_safe_play(seat: Seat, plays: [Play]) -> Play? {
  proved require seat.is_in_bounds() and every play in plays { seat.allows(play) }
  claim if result is some(first) { plays.has(first) and leaves_a_safe_play(seat, first) }
  claim if result is none {
    every play in plays { not leaves_a_safe_play(seat, play) }
  }

  plays.filter(play => keeps_a_safe_play(seat, play)).first()
}

pub fn first_with_a_plan(seat: Seat, worths: Grid, plays: [Play]) -> Play? {
  proved require seat.is_in_bounds() and covers_river(worths, seat)
  proved require every play in plays { seat.allows(play) }
  claim if result is some(first) { plays.has(first) and leaves_a_plan(seat, worths, first) }
  claim if result is none {
    every play in plays { not leaves_a_plan(seat, worths, play) }
  }

  for play in plays {
    if hope_after(seat, worths, play) is not none { return play }
  }

  none
}
