// The partner's choice of play and flag. This is its order of preference:
//
// 1. It ends the game, if that's the best-scoring of its safe plays, or if it has none.
// 2. It goes along with a height that you've just insisted on, if it can (going_along.stet).
// 3. It plays on with a plan, by the best-scoring play that leaves one, and flags the plan's
//    height.
// 4. It lowers its flag, and plays on by the best-scoring play that keeps a safe one for its next
//    turn, or else by the best of all.
//
// The planner (forecast.stet, plans.stet) guesses each play's score, and whether it leaves a plan.
// A bad guess can make the partner play or flag poorly, but can't make it bluff or tip needlessly,
// since which plays are safe and which heights are within reach are worked out exactly.
import ./forecast { Grid, covers_river, forecast }
import ./game { Game, Seat }
import ./going_along { plan_toward, play_along }
import ./half { Play }
import ./options {
  are_options, ends_game, first_with_a_plan, first_with_a_safe_play, options_of, unflagged,
  ways_to_go_on,
}
import ./plans { best_first, hope_after }
import ./reach { Plan, means_of }
import ./terms {
  flags_the_result, goes_on, is_last_resort, leaves_a_plan, leaves_a_safe_play, leaves_open,
}

pub fn choose(seat: Seat) -> Play? {
  proved require seat.is_in_bounds()
  claim (result is none) == seat.hand.is_empty()
  claim if result is some(chosen) { seat.allows(chosen) }
  claim if result is some(chosen) and seat.own.would_tip(chosen) {
    every play: Play { not seat.allows(play) or seat.own.would_tip(play) }
  }

  claim if result is some(chosen) { chosen.signal is :fly(_) | :lower }
  claim if result is some(chosen) and chosen.signal is :fly(height) {
    any plays: List<Play> { means_of(seat).after(chosen).could_play(plays, height) }
  }

  // The partner goes along if it can, unless it would have ended the game. Nothing else changes.
  claim if seat.other.insistence() is some(height) and result is some(chosen) {
    ends_game(seat, chosen)
      or chosen.signal == :fly(height)
      or every play: Play { not leaves_open(height, seat, play) }
  }

  claim if own_choice(seat) returns some(liked) and result is some(chosen) and chosen != liked {
    not ends_game(seat, liked)
      and seat.other.insistence() is some(height)
      and chosen.signal == :fly(height)
      and leaves_open(height, seat, chosen)
  }

  claim if result is some(chosen) and chosen.signal == :lower and goes_on(seat, chosen) {
    is_last_resort(seat, chosen)
  }

  claim if result is some(chosen) and not goes_on(seat, chosen) { flags_the_result(seat, chosen) }

  claim if seat.other.insistence() is some(height)
      and result is some(chosen)
      and goes_on(seat, chosen) {
    leaves_a_safe_play(seat, chosen) or every play: Play {
      not (leaves_open(height, seat, play) and leaves_a_safe_play(seat, play))
    }
  }

  claim never panics except ["deep recursion"]

  liked = try own_choice(seat)
  height = seat.other.insistence() else return liked
  if ends_game(seat, liked) { liked } else { play_along(seat, height) else liked }
}

// The order of preference without step 2, taking the other builder's flag as an ordinary one.
pub fn own_choice(seat: Seat) -> Play? {
  proved require seat.is_in_bounds()
  claim (result is none) == seat.hand.is_empty()
  claim if result is some(chosen) { seat.allows(chosen) and chosen.signal is :fly(_) | :lower }
  claim if result is some(chosen) and seat.own.would_tip(chosen) {
    every play: Play { not seat.allows(play) or seat.own.would_tip(play) }
  }

  claim if result is some(chosen) and chosen.signal is :fly(height) {
    any plays: List<Play> { means_of(seat).after(chosen).could_play(plays, height) }
  }

  claim if result is some(chosen) and chosen.signal == :lower and goes_on(seat, chosen) {
    is_last_resort(seat, chosen)
  }

  claim if result is some(chosen) and not goes_on(seat, chosen) { flags_the_result(seat, chosen) }

  worths = forecast(seat)
  ranked = best_first(seat, worths, options_of(seat))
  best = try ranked.first()
  chosen = if ends_game(seat, best) { best } else { try play_on(seat, worths, ranked) }
  plan = hope_after(seat, worths, chosen) else return Play { ..chosen, signal: :lower }
  Play { ..chosen, signal: :fly(plan.height) }
}

// Steps 3 and 4. A score counts on lucky draws, so the best may give up a plan or the last safe
// play.
fn play_on(seat: Seat, worths: Grid, ranked: [Play]) -> Play? {
  proved require seat.is_in_bounds() and covers_river(worths, seat)
  proved require are_options(seat, ranked)
  claim if result is some(chosen) { goes_on(seat, chosen) }
  claim every play: Play {
    if goes_on(seat, play) {
      result is some(chosen)
        and (leaves_a_plan(seat, worths, chosen)
          or (not leaves_a_plan(seat, worths, play)
            and (leaves_a_safe_play(seat, chosen) or not leaves_a_safe_play(seat, play))))
    }
  }

  ways = ways_to_go_on(seat, ranked)

  // A flag makes no difference to what a play leaves, so these stand for every play that goes on.
  prove every play: Play {
    if goes_on(seat, play) {
      ways.has(unflagged(play))
        and leaves_a_plan(seat, worths, play) == leaves_a_plan(seat, worths, unflagged(play))
        and leaves_a_safe_play(seat, play) == leaves_a_safe_play(seat, unflagged(play))
    }
  }

  first_with_a_plan(seat, worths, ways) else first_with_a_safe_play(seat, ways) else ways.first()
}

pub fn partners_play(game: Game) -> Play? { choose(game.seat(:partner)) }

// Makes the partner's play and returns it, or returns none if it isn't the partner's turn.
pub fn take_partners_turn(edit game: Game) -> Play? {
  spec seat = old game.seat(:partner)
  spec had_safe_play = any play: Play { seat.allows(play) and not seat.own.would_tip(play) }
  claim (result is not none) == (old game.to_play() == :partner)
  claim if result is not none and partners_play(old game) returns chosen { result == chosen }
  claim if result is some(play) { (old game).after(play) == game }
  claim if result is not none and had_safe_play { not game.half(:partner).is_tipped() }

  play = try partners_play(game)
  if game.play(:partner, play) { play } else { none }
}

// How the partner meant to end at the flag of this play. It's none unless it chose to fly one, and
// for a flag that it wouldn't have chosen, as in a save that's been edited.
pub fn plan_behind(seat: Seat, play: Play) -> Plan? {
  proved require seat.is_in_bounds() and seat.allows(play)

  :fly(height) = play.signal else return none
  worths = forecast(seat)
  if play.goes_along_with(seat.other) { return plan_toward(height, seat, worths, play) }
  plan = try hope_after(seat, worths, play)
  if plan.height == height { plan } else { none }
}
