// The partner's choice of play and flag. The planner only ranks the plays that this file offers it,
// so no mistake in its guesswork can break the partner's rules.
import ./forecast { Grid, covers_river, forecast }
import ./game { Game, Seat }
import ./half { Height, Play }
import ./plans { hope_after, rank_toward, score_of }
import ./reach { leads_to, means_of }

fn allowed_plays(seat: Seat) -> List<Play> {
  claim every play in result { seat.allows(play) }
  claim every play: Play {
    result.has(Play { ..play, signal: :follow_card }) == seat.allows(play)
  }

  builds = seat.hand.map(card => Play { card, use: :build })
  hangs = seat.hand.map(card => Play { card, use: :hang })
  (builds + hangs).filter(play => seat.allows(play))
}

pub fn choose(seat: Seat) -> Play? {
  proved require seat.is_in_bounds()
  claim (result is none) == seat.hand.is_empty()
  claim if result is some(chosen) { seat.allows(chosen) }
  claim if result is some(chosen) and seat.own.would_tip(chosen) {
    every play: Play { not seat.allows(play) or seat.own.would_tip(play) }
  }

  claim if result is some(chosen) { chosen.signal != :follow_card }
  claim if result is some(chosen) and chosen.signal is :fly(height) {
    any plays: List<Play> { means_of(seat).after(chosen).could_play(plays, height) }
  }

  claim never panics except ["deep recursion"]

  liked = try own_choice(seat)
  height = seat.other.insistence() else return liked
  if ends_game(seat, liked) { liked } else { play_along(seat, height) else liked }
}

fn ends_game(seat: Seat, play: Play) -> Bool {
  closes_gap = play.use == :build and play.card.length == seat.gap
  closes_gap or seat.turns_left == 1 or seat.own.would_tip(play)
}

// The best play toward this height, or none if it would take a bluff or the end of the game.
fn play_along(seat: Seat, height: Height) -> Play? {
  proved require seat.is_in_bounds()

  worths = forecast(seat)
  plays = allowed_plays(seat).filter(play => not ends_game(seat, play))
  ranked = plays.filter_map(play => (play, try rank_toward(height, seat, worths, play)))
  (best, _) = try ranked.max_by(((_, rank)) => rank)
  Play { ..best, signal: :fly(height) }
}

// What the partner likes best, taking the other builder's flag as an ordinary one.
fn own_choice(seat: Seat) -> Play? {
  proved require seat.is_in_bounds()

  allowed = allowed_plays(seat)
  safe = allowed.filter(play => not seat.own.would_tip(play))
  worths = forecast(seat)
  best = try best_of(seat, worths, if safe.is_empty() { allowed } else { safe })
  plan = hope_after(seat, worths, best) else return Play { ..best, signal: :lower }
  Play { ..best, signal: :fly(plan.height) }
}

fn best_of(seat: Seat, worths: Grid, plays: [Play]) -> Play? {
  proved require seat.is_in_bounds() and covers_river(worths, seat)
  proved require every play in plays { seat.allows(play) }
  claim if result is some(best) { plays.has(best) } else { plays.is_empty() }

  plays.max_by(play => score_of(seat, worths, play))
}

pub fn partners_play(game: Game) -> Play? { choose(game.seat(:partner)) }

// Neither your hand nor the order of the deck makes any difference to the partner's play, or
// to the flag that's part of it.
pub proof fn the_partner_never_peeks(one: Game, another: Game) {
  require one.crossing == another.crossing
  require one.half(:you) == another.half(:you) and one.half(:partner) == another.half(:partner)
  require one.seat(:partner).hand == another.seat(:partner).hand
  claim partners_play(one) == partners_play(another)
}

// Makes the partner's play and returns it, or returns none if it isn't the partner's turn.
pub fn take_partners_turn(edit game: Game) -> Play? {
  spec seat = old game.seat(:partner)
  spec had_safe_play = any play: Play { seat.allows(play) and not seat.own.would_tip(play) }
  claim (result is not none) == (old game.to_play() == :partner)
  claim if result is not none { result == partners_play(old game) }
  claim if result is some(play) { (old game).after(play) == game }
  claim if result is not none and had_safe_play { not game.half(:partner).is_tipped() }

  // The partner never bluffs: the cards that it kept could bring its half to its flag.
  claim if result is some(play) and game.half(:partner).flag() is some(flag) {
    half = game.half(:partner)
    kept = seat.hand.filter(card => card != play.card)
    not half.is_tipped() and any plays: List<Play> {
      leads_to(flag, plays, half.tip, half.limit, kept, game.join().gap, 7 - half.pieces.size)
    }
  }

  // If it ends the game, it flags where its half ends, or lowers the flag if there's no star.
  claim if result is not none and game.ending() is some(ending) {
    match game.half(:partner).flag() {
      some(flag) => ending.stars() > 0 and flag == game.half(:partner).tip.height
      none => ending.stars() == 0
    }
  }

  play = try partners_play(game)
  if game.play(:partner, play) { play } else { none }
}
