// The partner's choice of play and flag. The planner only ranks the plays that this file offers it,
// so no mistake in its guesswork can break the partner's rules.
import ./forecast { Grid, covers_river, forecast }
import ./game { Game, Seat }
import ./half { Height, Play, Signal }
import ./plans { hope_after, plan_toward, rank_toward, score_of }
import ./reach { leads_to, means_of }

fn allowed_plays(seat: Seat) -> List<Play> {
  claim every play in result { seat.allows(play) }
  claim every play: Play {
    result.has(Play { ..play, signal: :follow_card }) == seat.allows(play)
  }

  builds = seat.hand.map(card => Play { card, use: :build })
  hangs = seat.hand.map(card => Play { card, use: :hang })
  (builds + hangs).filter(play => seat.allows(play))
}

pub fn choose(seat: Seat) -> Play? {
  proved require seat.is_in_bounds()
  claim (result is none) == seat.hand.is_empty()
  claim if result is some(chosen) { seat.allows(chosen) }
  claim if result is some(chosen) and seat.own.would_tip(chosen) {
    every play: Play { not seat.allows(play) or seat.own.would_tip(play) }
  }

  claim if result is some(chosen) { chosen.signal is :fly(_) | :lower }
  claim if result is some(chosen) and chosen.signal is :fly(height) {
    any plays: List<Play> { means_of(seat).after(chosen).could_play(plays, height) }
  }

  // The partner goes along if it can, unless it would have ended the game. Nothing else changes.
  claim if seat.other.insistence() is some(height) and result is some(chosen) {
    ends_game(seat, chosen)
      or chosen.signal == :fly(height)
      or every play: Play { not leaves_open(height, seat, play) }
  }

  claim if own_choice(seat) returns some(liked) and result is some(chosen) and chosen != liked {
    not ends_game(seat, liked)
      and seat.other.insistence() is some(height)
      and chosen.signal == :fly(height)
      and leaves_open(height, seat, chosen)
  }

  claim never panics except ["deep recursion"]

  liked = try own_choice(seat)
  height = seat.other.insistence() else return liked
  if ends_game(seat, liked) { liked } else { play_along(seat, height) else liked }
}

fn ends_game(seat: Seat, play: Play) -> Bool {
  proved require seat.is_in_bounds() and seat.allows(play)

  means_of(seat).after(play).gap == 0 or seat.turns_left == 1 or seat.own.would_tip(play)
}

// Whether this play is safe, leaves the game going, and keeps the height within reach.
spec fn leaves_open(height: Int, seat: Seat, play: Play) -> Bool {
  means = means_of(seat).after(play)
  seat.allows(play)
    and not seat.own.would_tip(play)
    and means.gap > 0
    and seat.turns_left != 1
    and any plays: List<Play> { means.could_play(plays, height) }
}

fn ways_toward(height: Height, seat: Seat, worths: Grid) -> List<Play> {
  proved require seat.is_in_bounds() and covers_river(worths, seat)
  claim every play in result { leaves_open(height, seat, play) }
  claim every play: Play {
    if leaves_open(height, seat, play) { not result.is_empty() }
  }

  allowed = allowed_plays(seat)
  var ways = List<Play>()
  for i, play in allowed {
    invariant every way in ways { leaves_open(height, seat, way) }
    invariant every earlier in allowed[..i] {
      if leaves_open(height, seat, earlier) { not ways.is_empty() }
    }

    if ends_game(seat, play) or plan_toward(height, seat, worths, play) is none { continue }
    ways.push(play)
  }

  prove every play: Play {
    if leaves_open(height, seat, play) {
      plain = Play { ..play, signal: :follow_card }
      allowed.has(plain) and leaves_open(height, seat, plain)
    }
  }

  ways
}

// The best play toward this height, or none if it would take a bluff or the end of the game.
fn play_along(seat: Seat, height: Height) -> Play? {
  proved require seat.is_in_bounds()
  claim if result is some(chosen) {
    chosen.signal == :fly(height) and leaves_open(height, seat, chosen)
  }

  claim if result is none {
    every play: Play { not leaves_open(height, seat, play) }
  }

  worths = forecast(seat)
  plays = ways_toward(height, seat, worths)
  best = try plays.max_by(play => rank_toward(height, seat, worths, play))
  Play { ..best, signal: :fly(height) }
}

// What the partner likes best, taking the other builder's flag as an ordinary one.
fn own_choice(seat: Seat) -> Play? {
  proved require seat.is_in_bounds()
  claim (result is none) == seat.hand.is_empty()
  claim if result is some(chosen) { seat.allows(chosen) and chosen.signal is :fly(_) | :lower }
  claim if result is some(chosen) and seat.own.would_tip(chosen) {
    every play: Play { not seat.allows(play) or seat.own.would_tip(play) }
  }

  claim if result is some(chosen) and chosen.signal is :fly(height) {
    any plays: List<Play> { means_of(seat).after(chosen).could_play(plays, height) }
  }

  allowed = allowed_plays(seat)
  safe = allowed.filter(play => not seat.own.would_tip(play))
  worths = forecast(seat)
  best = try best_of(seat, worths, if safe.is_empty() { allowed } else { safe })
  liked = flagged(seat, worths, best)
  if liked.signal != :lower or ends_game(seat, best) { return liked }

  // A score counts on lucky draws too, so the best one may give up a plan that another play keeps.
  going_on = allowed.filter(play => not ends_game(seat, play))
  hopeful = going_on.filter(play => hope_after(seat, worths, play) is not none)
  flagged(seat, worths, best_of(seat, worths, hopeful) else best)
}

// This play, with a flag for the plan that it leaves, or a lowered one if it leaves none.
fn flagged(seat: Seat, worths: Grid, play: Play) -> Play {
  proved require seat.is_in_bounds() and covers_river(worths, seat) and seat.allows(play)

  plan = hope_after(seat, worths, play) else return Play { ..play, signal: :lower }
  Play { ..play, signal: :fly(plan.height) }
}

fn best_of(seat: Seat, worths: Grid, plays: [Play]) -> Play? {
  proved require seat.is_in_bounds() and covers_river(worths, seat)
  proved require every play in plays { seat.allows(play) }
  claim if result is some(best) { plays.has(best) } else { plays.is_empty() }

  plays.max_by(play => score_of(seat, worths, play))
}

pub fn partners_play(game: Game) -> Play? { choose(game.seat(:partner)) }

// Neither your hand nor the order of the deck makes any difference to the partner's play, or
// to the flag that's part of it.
pub proof fn the_partner_never_peeks(one: Game, another: Game) {
  require one.crossing == another.crossing
  require one.half(:you) == another.half(:you) and one.half(:partner) == another.half(:partner)
  require one.seat(:partner).hand == another.seat(:partner).hand
  claim partners_play(one) == partners_play(another)
}

// Makes the partner's play and returns it, or returns none if it isn't the partner's turn.
pub fn take_partners_turn(edit game: Game) -> Play? {
  spec seat = old game.seat(:partner)
  spec had_safe_play = any play: Play { seat.allows(play) and not seat.own.would_tip(play) }
  claim (result is not none) == (old game.to_play() == :partner)
  claim if result is not none and partners_play(old game) returns chosen { result == chosen }
  claim if result is some(play) { (old game).after(play) == game }
  claim if result is not none and had_safe_play { not game.half(:partner).is_tipped() }

  // The partner never bluffs: the cards that it kept could bring its half to its flag.
  claim if result is some(play) and game.half(:partner).flag() is some(flag) {
    half = game.half(:partner)
    kept = seat.hand.filter(card => card != play.card)
    not half.is_tipped() and any plays: List<Play> {
      leads_to(flag, plays, half.tip, half.limit, kept, game.join().gap, 7 - half.pieces.size)
    }
  }

  // If it ends the game, it flags where its half ends, or lowers the flag if there's no star.
  claim if result is not none and game.ending() is some(ending) {
    match game.half(:partner).flag() {
      some(flag) => ending.stars() > 0 and flag == game.half(:partner).tip.height
      none => ending.stars() == 0
    }
  }

  play = try partners_play(game)
  if game.play(:partner, play) { play } else { none }
}

// Whatever height the partner likes, it only turns yours down if it ends the game, or if every play
// that leaves the game going would put your height out of its reach.
pub proof fn the_partner_never_turns_you_down(game: Game, height: Height, possible: Play) {
  spec seat = game.seat(:partner)

  require game.to_play() == :partner
  require game.half(:you).pieces.last()?.signal == some(Signal.insist(height))
  require game.after(possible) is some(next) and next.ending() is none
  require any plays: List<Play> { means_of(seat).after(possible).could_play(plays, height) }

  claim partners_play(game) is some(play)
    and game.after(play) is some(next)
    and (next.ending() is not none or next.half(:partner).flag() == height)

  prove seat.other.insistence() == height
  prove leaves_open(height, seat, possible)
  prove partners_play(game) is some(play) and (ends_game(seat, play) or play.signal == :fly(height))
}

// Insisting never brings the end of a game about, or changes how the partner ends it.
pub proof fn the_partner_only_ends_a_game_by_its_own_choice(game: Game) {
  require game.to_play() == :partner

  spec liked = own_choice(game.seat(:partner))
  claim if partners_play(game) != liked {
    every play in [partners_play(game), liked] {
      play is some(made) and game.after(made) is some(next) and next.ending() is none
    }
  }
}

// The partner never lowers its flag in mid-game if a safe play that leaves the game going would
// have given it a plan.
pub proof fn the_partner_keeps_a_plan_if_it_can(game: Game, possible: Play) {
  spec seat = game.seat(:partner)

  require game.to_play() == :partner
  require game.after(possible) is some(next) and next.ending() is none
  require hope_after(seat, forecast(seat), possible) is not none

  claim partners_play(game) is some(play)
    and game.after(play) is some(next)
    and (next.ending() is not none or next.half(:partner).flag() is not none)
}

// Whether a card that's kept after this play could be played safely on the next turn, with the gap
// as it then stands.
spec fn leaves_a_safe_play(seat: Seat, play: Play) -> Bool {
  means = means_of(seat).after(play)
  any next: Play {
    means.hand.has(next.card)
      and (next.use == :hang
        or (next.card.length <= means.gap and 1 <= means.tip.height + next.card.rise <= 9))
      and -seat.own.limit <= means.tip.after(next).load <= seat.own.limit
  }
}

// Lowering its flag in mid-game, or going along, the partner keeps a safe play whenever it can.
pub proof fn the_partner_keeps_a_safe_play_if_it_can(game: Game, possible: Play) {
  spec seat = game.seat(:partner)

  require game.to_play() == :partner
  require game.after(possible) is some(next) and next.ending() is none
  require leaves_a_safe_play(seat, possible)

  claim if partners_play(game) is some(play) and game.after(play) is some(next) {
    is_going_along = game.half(:you).insistence() is some(height)
      and play.signal == :fly(height)
      and any plays: List<Play> { means_of(seat).after(possible).could_play(plays, height) }
    if next.ending() is none and (play.signal == :lower or is_going_along) {
      leaves_a_safe_play(seat, play)
    }
  }
}
