// The partner's choice of play and flag. The planner only ranks the plays that this file offers it,
// so no mistake in its guesswork can break the partner's rules.
import ./forecast { Grid, covers_river, forecast }
import ./game { Game, Seat }
import ./half { Height, Play, Signal }
import ./plans { hope_after, plan_toward, rank_toward, score_of }
import ./reach { leads_to, means_of }

fn allowed_plays(seat: Seat) -> List<Play> {
  claim every play in result { seat.allows(play) }
  claim every play: Play {
    result.has(Play { ..play, signal: :follow_card }) == seat.allows(play)
  }

  builds = seat.hand.map(card => Play { card, use: :build })
  hangs = seat.hand.map(card => Play { card, use: :hang })
  (builds + hangs).filter(play => seat.allows(play))
}

pub fn choose(seat: Seat) -> Play? {
  proved require seat.is_in_bounds()
  claim (result is none) == seat.hand.is_empty()
  claim if result is some(chosen) { seat.allows(chosen) }
  claim if result is some(chosen) and seat.own.would_tip(chosen) {
    every play: Play { not seat.allows(play) or seat.own.would_tip(play) }
  }

  claim if result is some(chosen) { chosen.signal is :fly(_) | :lower }
  claim if result is some(chosen) and chosen.signal is :fly(height) {
    any plays: List<Play> { means_of(seat).after(chosen).could_play(plays, height) }
  }

  // The partner goes along if it can, unless it would have ended the game. Nothing else changes.
  claim if seat.other.insistence() is some(height) and result is some(chosen) {
    ends_game(seat, chosen)
      or chosen.signal == :fly(height)
      or every play: Play { not leaves_open(height, seat, play) }
  }

  claim if own_choice(seat) returns some(liked) and result is some(chosen) and chosen != liked {
    not ends_game(seat, liked)
      and seat.other.insistence() is some(height)
      and chosen.signal == :fly(height)
      and leaves_open(height, seat, chosen)
  }

  claim if result is some(chosen) and chosen.signal == :lower and goes_on(seat, chosen) {
    is_last_resort(seat, chosen)
  }

  claim if result is some(chosen) and not goes_on(seat, chosen) { flags_the_result(seat, chosen) }

  claim if seat.other.insistence() is some(height)
      and result is some(chosen)
      and goes_on(seat, chosen) {
    leaves_a_safe_play(seat, chosen) or every play: Play {
      not (leaves_open(height, seat, play) and leaves_a_safe_play(seat, play))
    }
  }

  claim never panics except ["deep recursion"]

  liked = try own_choice(seat)
  height = seat.other.insistence() else return liked
  if ends_game(seat, liked) { liked } else { play_along(seat, height) else liked }
}

fn ends_game(seat: Seat, play: Play) -> Bool {
  proved require seat.is_in_bounds() and seat.allows(play)

  means_of(seat).after(play).gap == 0 or seat.turns_left == 1 or seat.own.would_tip(play)
}

// Whether this play is safe, and leaves the game going.
spec fn goes_on(seat: Seat, play: Play) -> Bool {
  seat.allows(play)
    and not seat.own.would_tip(play)
    and means_of(seat).after(play).gap > 0
    and seat.turns_left != 1
}

// Whether this play goes on, and keeps the height within reach.
spec fn leaves_open(height: Int, seat: Seat, play: Play) -> Bool {
  goes_on(seat, play)
    and any plays: List<Play> { means_of(seat).after(play).could_play(plays, height) }
}

// Whether a card that's kept after this play could be played safely on the next turn, with the gap
// as it then stands.
spec fn leaves_a_safe_play(seat: Seat, play: Play) -> Bool {
  means = means_of(seat).after(play)
  any next: Play {
    means.hand.has(next.card)
      and (next.use == :hang
        or (next.card.length <= means.gap and 1 <= means.tip.height + next.card.rise <= 9))
      and -seat.own.limit <= means.tip.after(next).load <= seat.own.limit
  }
}

// Those of these plays that keep a safe one for the next turn, or all of them if none does.
fn safest_of(seat: Seat, plays: [Play]) -> List<Play> {
  proved require seat.is_in_bounds() and every play in plays { seat.allows(play) }
  claim result.is_empty() == plays.is_empty() and every play in result { plays.has(play) }
  claim if any play in plays { leaves_a_safe_play(seat, play) } {
    every play in result { leaves_a_safe_play(seat, play) }
  }

  careful = plays.filter(play => means_of(seat).after(play).has_safe_play())
  if careful.is_empty() { plays } else { careful }
}

fn ways_to_go_on(seat: Seat) -> List<Play> {
  proved require seat.is_in_bounds()
  claim every play in result { goes_on(seat, play) }
  claim every play: Play {
    if goes_on(seat, play) { result.has(Play { ..play, signal: :follow_card }) }
  }

  allowed = allowed_plays(seat)
  var ways = List<Play>()
  for i, play in allowed {
    invariant every way in ways { goes_on(seat, way) }
    invariant every earlier in allowed[..i] {
      if goes_on(seat, earlier) { ways.has(earlier) }
    }

    if not ends_game(seat, play) { ways.push(play) }
  }

  prove every play: Play {
    if goes_on(seat, play) {
      plain = Play { ..play, signal: :follow_card }
      allowed.has(plain) and goes_on(seat, plain)
    }
  }

  ways
}

fn ways_toward(height: Height, seat: Seat, worths: Grid) -> List<Play> {
  proved require seat.is_in_bounds() and covers_river(worths, seat)
  claim every play in result { leaves_open(height, seat, play) }
  claim every play: Play {
    if leaves_open(height, seat, play) { result.has(Play { ..play, signal: :follow_card }) }
  }

  going_on = ways_to_go_on(seat)
  var ways = List<Play>()
  for i, play in going_on {
    invariant every way in ways { leaves_open(height, seat, way) }
    invariant every earlier in going_on[..i] {
      if leaves_open(height, seat, earlier) { ways.has(earlier) }
    }

    if plan_toward(height, seat, worths, play) is not none { ways.push(play) }
  }

  prove every play: Play {
    if leaves_open(height, seat, play) {
      plain = Play { ..play, signal: :follow_card }
      going_on.has(plain) and leaves_open(height, seat, plain)
    }
  }

  ways
}

// The best play toward this height, or none if it would take a bluff or the end of the game.
fn play_along(seat: Seat, height: Height) -> Play? {
  proved require seat.is_in_bounds()
  claim if result is some(chosen) {
    chosen.signal == :fly(height) and leaves_open(height, seat, chosen)
  }

  claim every play: Play {
    if leaves_open(height, seat, play) {
      result is some(chosen)
        and (leaves_a_safe_play(seat, chosen) or not leaves_a_safe_play(seat, play))
    }
  }

  worths = forecast(seat)
  ways = ways_toward(height, seat, worths)
  best = try safest_of(seat, ways).max_by(play => rank_toward(height, seat, worths, play))
  Play { ..best, signal: :fly(height) }
}

// This is opaque because the proof of the partner's turn can't take in the planner for every play.
spec fn leaves_a_plan(seat: Seat, worths: Grid, play: Play) -> Bool {
  opaque

  hope_after(seat, worths, play) is not none
}

// Whether no play that goes on would leave a plan, and this one leaves a safe play if any does.
spec fn is_last_resort(seat: Seat, chosen: Play) -> Bool {
  opaque

  every play: Play {
    if goes_on(seat, play) {
      not leaves_a_plan(seat, forecast(seat), play)
        and (leaves_a_safe_play(seat, chosen) or not leaves_a_safe_play(seat, play))
    }
  }
}

// Whether a play that ends the game flags where the half ends, or lowers the flag for no star.
spec fn flags_the_result(seat: Seat, play: Play) -> Bool {
  means = means_of(seat).after(play)
  step = (means.tip.height - seat.other.tip.height).abs()
  if seat.own.would_tip(play) or means.gap > 1 or means.gap + step > 2 {
    play.signal == :lower
  } else {
    play.signal is :fly(height) and height == means.tip.height
  }
}

// What the partner likes best, taking the other builder's flag as an ordinary one.
fn own_choice(seat: Seat) -> Play? {
  proved require seat.is_in_bounds()
  claim (result is none) == seat.hand.is_empty()
  claim if result is some(chosen) { seat.allows(chosen) and chosen.signal is :fly(_) | :lower }
  claim if result is some(chosen) and seat.own.would_tip(chosen) {
    every play: Play { not seat.allows(play) or seat.own.would_tip(play) }
  }

  claim if result is some(chosen) and chosen.signal is :fly(height) {
    any plays: List<Play> { means_of(seat).after(chosen).could_play(plays, height) }
  }

  claim if result is some(chosen) and chosen.signal == :lower and goes_on(seat, chosen) {
    is_last_resort(seat, chosen)
  }

  claim if result is some(chosen) and not goes_on(seat, chosen) { flags_the_result(seat, chosen) }

  allowed = allowed_plays(seat)
  safe = allowed.filter(play => not seat.own.would_tip(play))
  worths = forecast(seat)
  favorite = try best_of(seat, worths, if safe.is_empty() { allowed } else { safe })

  // A score counts on lucky draws, so the favorite may give up a plan or the last safe play.
  best = if ends_game(seat, favorite) { favorite } else { try play_on(seat, worths) }
  plan = hope_after(seat, worths, best) else return Play { ..best, signal: :lower }
  Play { ..best, signal: :fly(plan.height) }
}

// The best play that leaves the game going. One that leaves a plan comes first, and then one that
// leaves a safe play.
fn play_on(seat: Seat, worths: Grid) -> Play? {
  proved require seat.is_in_bounds() and covers_river(worths, seat)
  claim if result is some(chosen) { goes_on(seat, chosen) }
  claim every play: Play {
    if goes_on(seat, play) {
      result is some(chosen)
        and (leaves_a_plan(seat, worths, chosen)
          or (not leaves_a_plan(seat, worths, play)
            and (leaves_a_safe_play(seat, chosen) or not leaves_a_safe_play(seat, play))))
    }
  }

  going_on = ways_to_go_on(seat)
  hopeful = hopeful_of(seat, worths, going_on)
  prove every play: Play {
    if goes_on(seat, play) and leaves_a_plan(seat, worths, play) { not hopeful.is_empty() }
  } by {
    a_plan_needs_no_flag(seat, worths, play)
  }

  if hopeful.is_empty() {
    best_of(seat, worths, safest_of(seat, going_on))
  } else {
    best_of(seat, worths, hopeful)
  }
}

fn hopeful_of(seat: Seat, worths: Grid, plays: [Play]) -> List<Play> {
  proved require seat.is_in_bounds() and covers_river(worths, seat)
  proved require every play in plays { seat.allows(play) }
  claim every play in result { plays.has(play) and leaves_a_plan(seat, worths, play) }

  claim if result.is_empty() {
    every play in plays { not leaves_a_plan(seat, worths, play) }
  }

  plays.filter(play => hope_after(seat, worths, play) is not none)
}

proof fn a_plan_needs_no_flag(seat: Seat, worths: Grid, play: Play) {
  claim if seat.is_in_bounds() and covers_river(worths, seat) and seat.allows(play) {
    leaves_a_plan(seat, worths, play)
      == leaves_a_plan(seat, worths, Play { ..play, signal: :follow_card })
  }
}

fn best_of(seat: Seat, worths: Grid, plays: [Play]) -> Play? {
  proved require seat.is_in_bounds() and covers_river(worths, seat)
  proved require every play in plays { seat.allows(play) }
  claim if result is some(best) { plays.has(best) } else { plays.is_empty() }

  plays.max_by(play => score_of(seat, worths, play))
}

pub fn partners_play(game: Game) -> Play? { choose(game.seat(:partner)) }

// Neither your hand nor the order of the deck makes any difference to the partner's play, or
// to the flag that's part of it.
pub proof fn the_partner_never_peeks(one: Game, another: Game) {
  require one.crossing == another.crossing
  require one.half(:you) == another.half(:you) and one.half(:partner) == another.half(:partner)
  require one.seat(:partner).hand == another.seat(:partner).hand
  claim partners_play(one) == partners_play(another)
}

// Makes the partner's play and returns it, or returns none if it isn't the partner's turn.
pub fn take_partners_turn(edit game: Game) -> Play? {
  spec seat = old game.seat(:partner)
  spec had_safe_play = any play: Play { seat.allows(play) and not seat.own.would_tip(play) }
  claim (result is not none) == (old game.to_play() == :partner)
  claim if result is not none and partners_play(old game) returns chosen { result == chosen }
  claim if result is some(play) { (old game).after(play) == game }
  claim if result is not none and had_safe_play { not game.half(:partner).is_tipped() }

  play = try partners_play(game)
  if game.play(:partner, play) { play } else { none }
}

// The partner never bluffs: the cards that it kept could bring its half to its flag.
pub proof fn the_partner_never_bluffs(game: Game) {
  spec seat = game.seat(:partner)

  require game.to_play() == :partner

  claim if partners_play(game) is some(play)
      and game.after(play) is some(next)
      and next.half(:partner).flag() is some(flag) {
    half = next.half(:partner)
    kept = seat.hand.filter(card => card != play.card)
    not half.is_tipped() and any plays: List<Play> {
      leads_to(flag, plays, half.tip, half.limit, kept, next.join().gap, 7 - half.pieces.size)
    }
  }

  prove if partners_play(game) is some(play) and play.signal is :fly(_) {
    not seat.own.would_tip(play)
  }
}

// If it ends the game, it flags where its half ends, or lowers the flag if there's no star.
pub proof fn the_partners_last_flag_is_the_result(game: Game) {
  spec seat = game.seat(:partner)

  require game.to_play() == :partner

  claim if partners_play(game) is some(play)
      and game.after(play) is some(next)
      and next.ending() is some(ending) {
    match next.half(:partner).flag() {
      some(flag) => ending.stars() > 0 and flag == next.half(:partner).tip.height
      none => ending.stars() == 0
    }
  }

  prove if partners_play(game) is some(play)
      and game.after(play) is some(next)
      and next.ending() is not none {
    not goes_on(seat, play) and flags_the_result(seat, play)
  }
}

// Whatever height the partner likes, it only turns yours down if it ends the game, or if every play
// that leaves the game going would put your height out of its reach.
pub proof fn the_partner_never_turns_you_down(game: Game, height: Height, possible: Play) {
  spec seat = game.seat(:partner)

  require game.to_play() == :partner
  require game.half(:you).pieces.last()?.play.signal == some(Signal.insist(height))
  require game.after(possible) is some(next) and next.ending() is none
  require any plays: List<Play> { means_of(seat).after(possible).could_play(plays, height) }

  claim partners_play(game) is some(play)
    and game.after(play) is some(next)
    and (next.ending() is not none or next.half(:partner).flag() == height)

  prove seat.other.insistence() == height
  prove leaves_open(height, seat, possible)
  prove partners_play(game) is some(play) and (ends_game(seat, play) or play.signal == :fly(height))
}

// Insisting never brings the end of a game about, or changes how the partner ends it.
pub proof fn the_partner_only_ends_a_game_by_its_own_choice(game: Game) {
  require game.to_play() == :partner

  spec liked = own_choice(game.seat(:partner))
  claim if partners_play(game) != liked {
    every play in [partners_play(game), liked] {
      play is some(made) and game.after(made) is some(next) and next.ending() is none
    }
  }

  spec seat = game.seat(:partner)
  prove if partners_play(game) != liked {
    liked is some(own)
      and goes_on(seat, own)
      and partners_play(game) is some(made)
      and goes_on(seat, made)
  }
}

// The partner never lowers its flag in mid-game if a safe play that leaves the game going would
// have given it a plan.
pub proof fn the_partner_keeps_a_plan_if_it_can(game: Game, possible: Play) {
  spec seat = game.seat(:partner)

  require game.to_play() == :partner
  require game.after(possible) is some(next) and next.ending() is none
  require hope_after(seat, forecast(seat), possible) is not none

  claim partners_play(game) is some(play)
    and game.after(play) is some(next)
    and (next.ending() is not none or next.half(:partner).flag() is not none)

  prove goes_on(seat, possible)
  prove partners_play(game) is some(play) and (not goes_on(seat, play) or play.signal is :fly(_))
}

// Lowering its flag in mid-game, or going along, the partner keeps a safe play whenever it can.
pub proof fn the_partner_keeps_a_safe_play_if_it_can(game: Game, possible: Play) {
  spec seat = game.seat(:partner)

  require game.to_play() == :partner
  require game.after(possible) is some(next) and next.ending() is none
  require leaves_a_safe_play(seat, possible)

  claim if partners_play(game) is some(play) and game.after(play) is some(next) {
    is_going_along = game.half(:you).insistence() is some(height)
      and play.signal == :fly(height)
      and any plays: List<Play> { means_of(seat).after(possible).could_play(plays, height) }
    if next.ending() is none and (play.signal == :lower or is_going_along) {
      leaves_a_safe_play(seat, play)
    }
  }

  prove goes_on(seat, possible) and seat.other == game.half(:you)
  prove if partners_play(game) is some(play)
      and game.after(play) is some(next)
      and next.ending() is none {
    goes_on(seat, play)
  }

  prove if partners_play(game) is some(play) and goes_on(seat, play) and play.signal == :lower {
    is_last_resort(seat, play) and leaves_a_safe_play(seat, play)
  }

  prove if partners_play(game) is some(play)
      and goes_on(seat, play)
      and seat.other.insistence() is some(height)
      and leaves_open(height, seat, possible) {
    leaves_a_safe_play(seat, play)
  }
}
