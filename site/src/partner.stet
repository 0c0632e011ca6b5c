// The partner's choice of play and flag. The planner only ranks the plays that this file offers it,
// so no mistake in its guesswork can break the partner's rules.
import ./forecast { Grid, covers_river, forecast }
import ./game { Game, Seat }
import ./half { Height, Play }
import ./plans { hope_after, plan_toward, rank_toward, score_of }
import ./reach { means_of }
import ./terms {
  flags_the_result, goes_on, is_last_resort, leaves_a_plan, leaves_a_safe_play, leaves_open,
}

fn allowed_plays(seat: Seat) -> List<Play> {
  claim every play in result { seat.allows(play) }
  claim every play: Play {
    result.has(Play { ..play, signal: :follow_card }) == seat.allows(play)
  }

  builds = seat.hand.map(card => Play { card, use: :build })
  hangs = seat.hand.map(card => Play { card, use: :hang })
  (builds + hangs).filter(play => seat.allows(play))
}

pub fn choose(seat: Seat) -> Play? {
  proved require seat.is_in_bounds()
  claim (result is none) == seat.hand.is_empty()
  claim if result is some(chosen) { seat.allows(chosen) }
  claim if result is some(chosen) and seat.own.would_tip(chosen) {
    every play: Play { not seat.allows(play) or seat.own.would_tip(play) }
  }

  claim if result is some(chosen) { chosen.signal is :fly(_) | :lower }
  claim if result is some(chosen) and chosen.signal is :fly(height) {
    any plays: List<Play> { means_of(seat).after(chosen).could_play(plays, height) }
  }

  // The partner goes along if it can, unless it would have ended the game. Nothing else changes.
  claim if seat.other.insistence() is some(height) and result is some(chosen) {
    ends_game(seat, chosen)
      or chosen.signal == :fly(height)
      or every play: Play { not leaves_open(height, seat, play) }
  }

  claim if own_choice(seat) returns some(liked) and result is some(chosen) and chosen != liked {
    not ends_game(seat, liked)
      and seat.other.insistence() is some(height)
      and chosen.signal == :fly(height)
      and leaves_open(height, seat, chosen)
  }

  claim if result is some(chosen) and chosen.signal == :lower and goes_on(seat, chosen) {
    is_last_resort(seat, chosen)
  }

  claim if result is some(chosen) and not goes_on(seat, chosen) { flags_the_result(seat, chosen) }

  claim if seat.other.insistence() is some(height)
      and result is some(chosen)
      and goes_on(seat, chosen) {
    leaves_a_safe_play(seat, chosen) or every play: Play {
      not (leaves_open(height, seat, play) and leaves_a_safe_play(seat, play))
    }
  }

  claim never panics except ["deep recursion"]

  liked = try own_choice(seat)
  height = seat.other.insistence() else return liked
  if ends_game(seat, liked) { liked } else { play_along(seat, height) else liked }
}

pub fn ends_game(seat: Seat, play: Play) -> Bool {
  proved require seat.is_in_bounds() and seat.allows(play)

  means_of(seat).after(play).gap == 0 or seat.turns_left == 1 or seat.own.would_tip(play)
}

// Those of these plays that keep a safe one for the next turn, or all of them if none does.
fn safest_of(seat: Seat, plays: [Play]) -> List<Play> {
  proved require seat.is_in_bounds() and every play in plays { seat.allows(play) }
  claim result.is_empty() == plays.is_empty() and every play in result { plays.has(play) }
  claim if any play in plays { leaves_a_safe_play(seat, play) } {
    every play in result { leaves_a_safe_play(seat, play) }
  }

  careful = plays.filter(play => means_of(seat).after(play).has_safe_play())
  if careful.is_empty() { plays } else { careful }
}

fn ways_to_go_on(seat: Seat) -> List<Play> {
  proved require seat.is_in_bounds()
  claim every play in result { goes_on(seat, play) }
  claim every play: Play {
    if goes_on(seat, play) { result.has(Play { ..play, signal: :follow_card }) }
  }

  allowed = allowed_plays(seat)
  var ways = List<Play>()
  for i, play in allowed {
    invariant every way in ways { goes_on(seat, way) }
    invariant every earlier in allowed[..i] {
      if goes_on(seat, earlier) { ways.has(earlier) }
    }

    if not ends_game(seat, play) { ways.push(play) }
  }

  prove every play: Play {
    if goes_on(seat, play) {
      plain = Play { ..play, signal: :follow_card }
      allowed.has(plain) and goes_on(seat, plain)
    }
  }

  ways
}

fn ways_toward(height: Height, seat: Seat, worths: Grid) -> List<Play> {
  proved require seat.is_in_bounds() and covers_river(worths, seat)
  claim every play in result { leaves_open(height, seat, play) }
  claim every play: Play {
    if leaves_open(height, seat, play) { result.has(Play { ..play, signal: :follow_card }) }
  }

  going_on = ways_to_go_on(seat)
  var ways = List<Play>()
  for i, play in going_on {
    invariant every way in ways { leaves_open(height, seat, way) }
    invariant every earlier in going_on[..i] {
      if leaves_open(height, seat, earlier) { ways.has(earlier) }
    }

    if plan_toward(height, seat, worths, play) is not none { ways.push(play) }
  }

  prove every play: Play {
    if leaves_open(height, seat, play) {
      plain = Play { ..play, signal: :follow_card }
      going_on.has(plain) and leaves_open(height, seat, plain)
    }
  }

  ways
}

// The best play toward this height, or none if it would take a bluff or the end of the game.
fn play_along(seat: Seat, height: Height) -> Play? {
  proved require seat.is_in_bounds()
  claim if result is some(chosen) {
    chosen.signal == :fly(height) and leaves_open(height, seat, chosen)
  }

  claim every play: Play {
    if leaves_open(height, seat, play) {
      result is some(chosen)
        and (leaves_a_safe_play(seat, chosen) or not leaves_a_safe_play(seat, play))
    }
  }

  worths = forecast(seat)
  ways = ways_toward(height, seat, worths)
  best = try safest_of(seat, ways).max_by(play => rank_toward(height, seat, worths, play))
  Play { ..best, signal: :fly(height) }
}

// What the partner likes best, taking the other builder's flag as an ordinary one.
pub fn own_choice(seat: Seat) -> Play? {
  proved require seat.is_in_bounds()
  claim (result is none) == seat.hand.is_empty()
  claim if result is some(chosen) { seat.allows(chosen) and chosen.signal is :fly(_) | :lower }
  claim if result is some(chosen) and seat.own.would_tip(chosen) {
    every play: Play { not seat.allows(play) or seat.own.would_tip(play) }
  }

  claim if result is some(chosen) and chosen.signal is :fly(height) {
    any plays: List<Play> { means_of(seat).after(chosen).could_play(plays, height) }
  }

  claim if result is some(chosen) and chosen.signal == :lower and goes_on(seat, chosen) {
    is_last_resort(seat, chosen)
  }

  claim if result is some(chosen) and not goes_on(seat, chosen) { flags_the_result(seat, chosen) }

  allowed = allowed_plays(seat)
  safe = allowed.filter(play => not seat.own.would_tip(play))
  worths = forecast(seat)
  favorite = try best_of(seat, worths, if safe.is_empty() { allowed } else { safe })

  // A score counts on lucky draws, so the favorite may give up a plan or the last safe play.
  best = if ends_game(seat, favorite) { favorite } else { try play_on(seat, worths) }
  plan = hope_after(seat, worths, best) else return Play { ..best, signal: :lower }
  Play { ..best, signal: :fly(plan.height) }
}

// The best play that leaves the game going. One that leaves a plan comes first, and then one that
// leaves a safe play.
fn play_on(seat: Seat, worths: Grid) -> Play? {
  proved require seat.is_in_bounds() and covers_river(worths, seat)
  claim if result is some(chosen) { goes_on(seat, chosen) }
  claim every play: Play {
    if goes_on(seat, play) {
      result is some(chosen)
        and (leaves_a_plan(seat, worths, chosen)
          or (not leaves_a_plan(seat, worths, play)
            and (leaves_a_safe_play(seat, chosen) or not leaves_a_safe_play(seat, play))))
    }
  }

  going_on = ways_to_go_on(seat)
  hopeful = hopeful_of(seat, worths, going_on)
  prove every play: Play {
    if goes_on(seat, play) and leaves_a_plan(seat, worths, play) { not hopeful.is_empty() }
  } by {
    a_plan_needs_no_flag(seat, worths, play)
  }

  if hopeful.is_empty() {
    best_of(seat, worths, safest_of(seat, going_on))
  } else {
    best_of(seat, worths, hopeful)
  }
}

fn hopeful_of(seat: Seat, worths: Grid, plays: [Play]) -> List<Play> {
  proved require seat.is_in_bounds() and covers_river(worths, seat)
  proved require every play in plays { seat.allows(play) }
  claim every play in result { plays.has(play) and leaves_a_plan(seat, worths, play) }

  claim if result.is_empty() {
    every play in plays { not leaves_a_plan(seat, worths, play) }
  }

  plays.filter(play => hope_after(seat, worths, play) is not none)
}

proof fn a_plan_needs_no_flag(seat: Seat, worths: Grid, play: Play) {
  claim if seat.is_in_bounds() and covers_river(worths, seat) and seat.allows(play) {
    leaves_a_plan(seat, worths, play)
      == leaves_a_plan(seat, worths, Play { ..play, signal: :follow_card })
  }
}

fn best_of(seat: Seat, worths: Grid, plays: [Play]) -> Play? {
  proved require seat.is_in_bounds() and covers_river(worths, seat)
  proved require every play in plays { seat.allows(play) }
  claim if result is some(best) { plays.has(best) } else { plays.is_empty() }

  plays.max_by(play => score_of(seat, worths, play))
}

pub fn partners_play(game: Game) -> Play? { choose(game.seat(:partner)) }

// Makes the partner's play and returns it, or returns none if it isn't the partner's turn.
pub fn take_partners_turn(edit game: Game) -> Play? {
  spec seat = old game.seat(:partner)
  spec had_safe_play = any play: Play { seat.allows(play) and not seat.own.would_tip(play) }
  claim (result is not none) == (old game.to_play() == :partner)
  claim if result is not none and partners_play(old game) returns chosen { result == chosen }
  claim if result is some(play) { (old game).after(play) == game }
  claim if result is not none and had_safe_play { not game.half(:partner).is_tipped() }

  play = try partners_play(game)
  if game.play(:partner, play) { play } else { none }
}
