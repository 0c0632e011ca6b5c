// The partner's choice of play and flag. The planner only ranks the plays that this file offers it,
// so no mistake in its guesswork can break the partner's rules.
import ./forecast { Grid, covers_river, forecast }
import ./game { Game, Seat }
import ./going_along { plan_toward, play_along }
import ./half { Play }
import ./options { allowed_plays, ends_game, keeps_a_safe_play, unflagged, ways_to_go_on }
import ./plans { hope_after, score_of }
import ./reach { Plan, means_of }
import ./terms {
  flags_the_result, goes_on, is_last_resort, leaves_a_plan, leaves_a_safe_play, leaves_open,
}

pub fn choose(seat: Seat) -> Play? {
  proved require seat.is_in_bounds()
  claim (result is none) == seat.hand.is_empty()
  claim if result is some(chosen) { seat.allows(chosen) }
  claim if result is some(chosen) and seat.own.would_tip(chosen) {
    every play: Play { not seat.allows(play) or seat.own.would_tip(play) }
  }

  claim if result is some(chosen) { chosen.signal is :fly(_) | :lower }
  claim if result is some(chosen) and chosen.signal is :fly(height) {
    any plays: List<Play> { means_of(seat).after(chosen).could_play(plays, height) }
  }

  // The partner goes along if it can, unless it would have ended the game. Nothing else changes.
  claim if seat.other.insistence() is some(height) and result is some(chosen) {
    ends_game(seat, chosen)
      or chosen.signal == :fly(height)
      or every play: Play { not leaves_open(height, seat, play) }
  }

  claim if own_choice(seat) returns some(liked) and result is some(chosen) and chosen != liked {
    not ends_game(seat, liked)
      and seat.other.insistence() is some(height)
      and chosen.signal == :fly(height)
      and leaves_open(height, seat, chosen)
  }

  claim if result is some(chosen) and chosen.signal == :lower and goes_on(seat, chosen) {
    is_last_resort(seat, chosen)
  }

  claim if result is some(chosen) and not goes_on(seat, chosen) { flags_the_result(seat, chosen) }

  claim if seat.other.insistence() is some(height)
      and result is some(chosen)
      and goes_on(seat, chosen) {
    leaves_a_safe_play(seat, chosen) or every play: Play {
      not (leaves_open(height, seat, play) and leaves_a_safe_play(seat, play))
    }
  }

  claim never panics except ["deep recursion"]

  liked = try own_choice(seat)
  height = seat.other.insistence() else return liked
  if ends_game(seat, liked) { liked } else { play_along(seat, height) else liked }
}

// Those of these plays that keep a safe one for the next turn, or all of them if none does.
fn safest_of(seat: Seat, plays: [Play]) -> List<Play> {
  proved require seat.is_in_bounds() and every play in plays { seat.allows(play) }
  claim result.is_empty() == plays.is_empty() and every play in result { plays.has(play) }
  claim if any play in plays { leaves_a_safe_play(seat, play) } {
    every play in result { leaves_a_safe_play(seat, play) }
  }

  careful = plays.filter(play => keeps_a_safe_play(seat, play))
  if careful.is_empty() { plays } else { careful }
}

// What the partner likes best, taking the other builder's flag as an ordinary one.
pub fn own_choice(seat: Seat) -> Play? {
  proved require seat.is_in_bounds()
  claim (result is none) == seat.hand.is_empty()
  claim if result is some(chosen) { seat.allows(chosen) and chosen.signal is :fly(_) | :lower }
  claim if result is some(chosen) and seat.own.would_tip(chosen) {
    every play: Play { not seat.allows(play) or seat.own.would_tip(play) }
  }

  claim if result is some(chosen) and chosen.signal is :fly(height) {
    any plays: List<Play> { means_of(seat).after(chosen).could_play(plays, height) }
  }

  claim if result is some(chosen) and chosen.signal == :lower and goes_on(seat, chosen) {
    is_last_resort(seat, chosen)
  }

  claim if result is some(chosen) and not goes_on(seat, chosen) { flags_the_result(seat, chosen) }

  allowed = allowed_plays(seat)
  safe = allowed.filter(play => not seat.own.would_tip(play))
  worths = forecast(seat)
  favorite = try best_of(seat, worths, if safe.is_empty() { allowed } else { safe })

  // A score counts on lucky draws, so the favorite may give up a plan or the last safe play.
  best = if ends_game(seat, favorite) { favorite } else { try play_on(seat, worths) }
  plan = hope_after(seat, worths, best) else return Play { ..best, signal: :lower }
  Play { ..best, signal: :fly(plan.height) }
}

// The best play that leaves the game going. One that leaves a plan comes first, and then one that
// leaves a safe play.
fn play_on(seat: Seat, worths: Grid) -> Play? {
  proved require seat.is_in_bounds() and covers_river(worths, seat)
  claim if result is some(chosen) { goes_on(seat, chosen) }
  claim every play: Play {
    if goes_on(seat, play) {
      result is some(chosen)
        and (leaves_a_plan(seat, worths, chosen)
          or (not leaves_a_plan(seat, worths, play)
            and (leaves_a_safe_play(seat, chosen) or not leaves_a_safe_play(seat, play))))
    }
  }

  going_on = ways_to_go_on(seat)
  hopeful = hopeful_of(seat, worths, going_on)
  prove every play: Play {
    if goes_on(seat, play) and leaves_a_plan(seat, worths, play) { not hopeful.is_empty() }
  } by {
    a_plan_needs_no_flag(seat, worths, play)
  }

  if hopeful.is_empty() {
    best_of(seat, worths, safest_of(seat, going_on))
  } else {
    best_of(seat, worths, hopeful)
  }
}

fn hopeful_of(seat: Seat, worths: Grid, plays: [Play]) -> List<Play> {
  proved require seat.is_in_bounds() and covers_river(worths, seat)
  proved require every play in plays { seat.allows(play) }
  claim every play in result { plays.has(play) and leaves_a_plan(seat, worths, play) }

  claim if result.is_empty() {
    every play in plays { not leaves_a_plan(seat, worths, play) }
  }

  plays.filter(play => hope_after(seat, worths, play) is not none)
}

proof fn a_plan_needs_no_flag(seat: Seat, worths: Grid, play: Play) {
  claim if seat.is_in_bounds() and covers_river(worths, seat) and seat.allows(play) {
    leaves_a_plan(seat, worths, play) == leaves_a_plan(seat, worths, unflagged(play))
  }
}

fn best_of(seat: Seat, worths: Grid, plays: [Play]) -> Play? {
  proved require seat.is_in_bounds() and covers_river(worths, seat)
  proved require every play in plays { seat.allows(play) }
  claim if result is some(best) { plays.has(best) } else { plays.is_empty() }

  plays.max_by(play => score_of(seat, worths, play))
}

pub fn partners_play(game: Game) -> Play? { choose(game.seat(:partner)) }

// Makes the partner's play and returns it, or returns none if it isn't the partner's turn.
pub fn take_partners_turn(edit game: Game) -> Play? {
  spec seat = old game.seat(:partner)
  spec had_safe_play = any play: Play { seat.allows(play) and not seat.own.would_tip(play) }
  claim (result is not none) == (old game.to_play() == :partner)
  claim if result is not none and partners_play(old game) returns chosen { result == chosen }
  claim if result is some(play) { (old game).after(play) == game }
  claim if result is not none and had_safe_play { not game.half(:partner).is_tipped() }

  play = try partners_play(game)
  if game.play(:partner, play) { play } else { none }
}

// How the partner meant to end at the flag of this play. It's none unless it chose to fly one, and
// for a flag that it wouldn't have chosen, as in a save that's been edited.
pub fn plan_behind(seat: Seat, play: Play) -> Plan? {
  proved require seat.is_in_bounds() and seat.allows(play)

  :fly(height) = play.signal else return none
  worths = forecast(seat)
  if play.goes_along_with(seat.other) { return plan_toward(height, seat, worths, play) }
  plan = try hope_after(seat, worths, play)
  if plan.height == height { plan } else { none }
}
