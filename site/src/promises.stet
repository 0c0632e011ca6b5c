// What's proved of the partner's turn in any game, from the claims on `choose` in partner.stet.
import ./forecast { forecast }
import ./game { Game }
import ./half { Height, Play, Signal }
import ./options { ends_game }
import ./partner { own_choice, partners_play }
import ./plans { hope_after }
import ./reach { leads_to, means_of }
import ./terms {
  flags_the_result, goes_on, is_last_resort, leaves_a_plan, leaves_a_safe_play, leaves_open,
}

// Neither your hand nor the order of the deck makes any difference to the partner's play, or
// to the flag that's part of it.
pub proof fn the_partner_never_peeks(one: Game, another: Game) {
  require one.crossing == another.crossing
  require one.half(:you) == another.half(:you) and one.half(:partner) == another.half(:partner)
  require one.seat(:partner).hand == another.seat(:partner).hand
  claim partners_play(one) == partners_play(another)
}

// The partner never bluffs: the cards that it kept could bring its half to its flag.
pub proof fn the_partner_never_bluffs(game: Game) {
  spec seat = game.seat(:partner)

  require game.to_play() == :partner

  claim if partners_play(game) is some(play)
      and game.after(play) is some(next)
      and next.half(:partner).flag() is some(flag) {
    half = next.half(:partner)
    kept = seat.hand.filter(card => card != play.card)
    not half.is_tipped() and any plays: List<Play> {
      leads_to(flag, plays, half.tip, half.limit, kept, next.join().gap, 7 - half.pieces.size)
    }
  }

  prove if partners_play(game) is some(play) and play.signal is :fly(_) {
    not seat.own.would_tip(play)
  }
}

// If it ends the game, it flags where its half ends, or lowers the flag if there's no star.
pub proof fn the_partners_last_flag_is_the_result(game: Game) {
  spec seat = game.seat(:partner)

  require game.to_play() == :partner

  claim if partners_play(game) is some(play)
      and game.after(play) is some(next)
      and next.ending() is some(ending) {
    match next.half(:partner).flag() {
      some(flag) => ending.stars() > 0 and flag == next.half(:partner).tip.height
      none => ending.stars() == 0
    }
  }

  prove if partners_play(game) is some(play)
      and game.after(play) is some(next)
      and next.ending() is not none {
    not goes_on(seat, play) and flags_the_result(seat, play)
  }
}

// Whatever height the partner likes, it only turns yours down if it ends the game, or if every play
// that leaves the game going would put your height out of its reach.
pub proof fn the_partner_never_turns_you_down(game: Game, height: Height, possible: Play) {
  spec seat = game.seat(:partner)

  require game.to_play() == :partner
  require game.half(:you).pieces.last()?.play.signal == some(Signal.insist(height))
  require game.after(possible) is some(next) and next.ending() is none
  require any plays: List<Play> { means_of(seat).after(possible).could_play(plays, height) }

  claim partners_play(game) is some(play)
    and game.after(play) is some(next)
    and (next.ending() is not none or next.half(:partner).flag() == height)

  prove seat.other.insistence() == height
  prove leaves_open(height, seat, possible)
  prove partners_play(game) is some(play) and (ends_game(seat, play) or play.signal == :fly(height))
}

// Going along never ends the game, and never replaces a play of the partner's own that would. This
// doesn't say that its own play is the same as if you'd only flagged the height, which is only
// tested.
pub proof fn the_partner_only_ends_a_game_by_its_own_choice(game: Game) {
  require game.to_play() == :partner

  spec liked = own_choice(game.seat(:partner))
  claim if partners_play(game) != liked {
    every play in [partners_play(game), liked] {
      play is some(made) and game.after(made) is some(next) and next.ending() is none
    }
  }

  spec seat = game.seat(:partner)
  prove if partners_play(game) != liked {
    liked is some(own)
      and goes_on(seat, own)
      and partners_play(game) is some(made)
      and goes_on(seat, made)
  }
}

// What lowering its flag in mid-game says about any other play that the partner could have made.
proof fn a_lowered_flag_is_a_last_resort(game: Game, possible: Play) {
  spec seat = game.seat(:partner)

  require game.to_play() == :partner and goes_on(seat, possible)

  claim if partners_play(game) is some(play) and goes_on(seat, play) and play.signal == :lower {
    hope_after(seat, forecast(seat), possible) is none
  }

  claim if partners_play(game) is some(play) and goes_on(seat, play) and play.signal == :lower {
    leaves_a_safe_play(seat, play) or not leaves_a_safe_play(seat, possible)
  }

  if partners_play(game) is some(play) and goes_on(seat, play) and play.signal == :lower {
    prove is_last_resort(seat, play)
    prove not leaves_a_plan(seat, forecast(seat), possible) by { unfold is_last_resort(seat, play) }
    unfold leaves_a_plan(seat, forecast(seat), possible)
  }
}

// The partner never lowers its flag in mid-game if a safe play that leaves the game going would
// have given it a plan.
pub proof fn the_partner_keeps_a_plan_if_it_can(game: Game, possible: Play) {
  spec seat = game.seat(:partner)

  require game.to_play() == :partner
  require game.after(possible) is some(next) and next.ending() is none
  require hope_after(seat, forecast(seat), possible) is not none

  claim partners_play(game) is some(play)
    and game.after(play) is some(next)
    and (next.ending() is not none or next.half(:partner).flag() is not none)

  prove goes_on(seat, possible)
  a_lowered_flag_is_a_last_resort(game, possible)
  prove partners_play(game) is some(play) and (not goes_on(seat, play) or play.signal is :fly(_))
}

// Lowering its flag in mid-game, or going along, the partner keeps a safe play whenever it can.
pub proof fn the_partner_keeps_a_safe_play_if_it_can(game: Game, possible: Play) {
  spec seat = game.seat(:partner)

  require game.to_play() == :partner
  require game.after(possible) is some(next) and next.ending() is none
  require leaves_a_safe_play(seat, possible)

  claim if partners_play(game) is some(play) and game.after(play) is some(next) {
    is_going_along = game.half(:you).insistence() is some(height)
      and play.signal == :fly(height)
      and any plays: List<Play> { means_of(seat).after(possible).could_play(plays, height) }
    if next.ending() is none and (play.signal == :lower or is_going_along) {
      leaves_a_safe_play(seat, play)
    }
  }

  prove goes_on(seat, possible) and seat.other == game.half(:you)
  a_lowered_flag_is_a_last_resort(game, possible)
  prove if partners_play(game) is some(play)
      and game.after(play) is some(next)
      and next.ending() is none {
    goes_on(seat, play)
  }

  prove if partners_play(game) is some(play) and goes_on(seat, play) and play.signal == :lower {
    leaves_a_safe_play(seat, play)
  }

  prove if partners_play(game) is some(play)
      and goes_on(seat, play)
      and seat.other.insistence() is some(height)
      and leaves_open(height, seat, possible) {
    leaves_a_safe_play(seat, play)
  }
}
