// Wren's hopes, checked against a plain search of the joins that could still be made.
import json
import random
import ./crossings { Crossing }
import ./game { Game, Seat }
import ./half { Height, Play, Signal, Use }
import ./helpers { after_a_round, legal_plays, on_a_whim, plays_on, ways_to_play_on }
import ./join { Join }
import ./progress { DealNumber }

data Place { reach: Int, height: Int }

// Everywhere that Wren could safely end, with this play and then the cards that it already holds.
fn wrens_ends(take seat: Seat, play: Play) -> List<Place> {
  seat.own.add(play)
  if seat.own.is_tipped() { return [] }
  if play.use == :build { seat.gap -= play.card.length }
  seat.hand.retain(card => card != play.card)
  seat.turns_left -= 2

  var ends: List<Place> = [Place { reach: seat.own.tip.reach, height: seat.own.tip.height }]
  if seat.gap == 0 or seat.turns_left < 1 { return ends }
  for next in legal_plays(seat) { ends.append(wrens_ends(seat, next)) }

  ends
}

// Everywhere that you might end for all that Wren knows, if your tower could bear any load.
fn your_ends(seat: Seat) -> List<Place> {
  var fewest_girders = Map<Place, Int>()
  fewest_girders[Place { reach: seat.other.tip.reach, height: seat.other.tip.height }] = 0
  for card in seat.unseen_cards() {
    for from, girders in copy fewest_girders {
      to = Place { reach: from.reach + card.length, height: from.height + card.rise }
      if girders >= seat.turns_left / 2 or to.reach > seat.other.tip.reach + seat.gap { continue }
      fewest_girders[to] = min(girders + 1, fewest_girders.get(to) else girders + 1)
    }
  }

  fewest_girders.keys()
}

// Makes these plays by the game's rules, with no draws, and with your half left as it is.
fn height_after(take seat: Seat, plays: [Play]) -> Int {
  for play in plays {
    expect seat.gap > 0 and seat.turns_left > 0 and seat.allows(play)
    seat.own.add(play)
    expect not seat.own.is_tipped()
    if play.use == :build { seat.gap -= play.card.length }
    seat.hand.retain(card => card != play.card)
    seat.turns_left -= 2
  }

  seat.own.tip.height
}

fn earns_a_star(span: Int, one: Place, other: Place) -> Bool {
  join = Join { gap: span - one.reach - other.reach, step: (one.height - other.height).abs() }
  join.gap >= 0 and join.grade().stars > 0
}

test "Wren only flags a height that its plan reaches and that could earn a star or was insisted on, and flags one if it can" (
  crossing: Crossing,
  deal_number: DealNumber,
  whims: [(u8, Signal); 7],
) {
  set_time_limit(120s)
  var progress = Progress { crossing, deal_number }
  for (whim, signal) in whims {
    progress = after_a_round(progress, on_a_whim(progress.game(), whim, signal))
  }

  memories = recollections(progress)
  expect memories.size == progress.plays.size / 2
  for round, memory in memories {
    seat = progress.game_before(2 * round + 1).seat(:partner)
    wrens = wrens_ends(seat, Play { card: memory.piece.card, use: memory.piece.use })
    expect memory.piece.signal != :follow_card
    expect memory.plan?.height == memory.piece.flag
    if memory.plan is some(plan) {
      height = plan.height
      expect height_after(seat, [progress.plays[2 * round + 1]] + plan.plays) == height
      yours = your_ends(seat)
      hoped_for = wrens.filter(end => end.height == height)
      expect memory.went_along == (progress.plays[2 * round].signal == :insist(height))
      expect memory.went_along
        or hoped_for.any(end => yours.any(other => earns_a_star(crossing.span, end, other)))
    } else {
      expect not memory.went_along
      yours = Place { reach: seat.other.tip.reach, height: seat.other.tip.height }
      expect not wrens.any(end => earns_a_star(crossing.span, end, yours))
      game = progress.game_before(2 * round + 1)
      if plays_on(game, progress.plays[2 * round + 1]) {
        others = ways_to_play_on(game).flat_map(play => wrens_ends(seat, play))
        expect not others.any(end => earns_a_star(crossing.span, end, yours))
      }
    }
  }
}

// Wren's safe plays that leave the game going and this height within its reach.
fn ways_to_go_along(game: Game, height: Int) -> List<Play> {
  seat = game.seat(:partner)
  ways_to_play_on(game).filter(play => wrens_ends(seat, play).any(end => end.height == height))
}

// Wren has more than one end just when a card that it kept can be played safely.
fn is_needless_risk(game: Game, play: Play, ways: [Play]) -> Bool {
  seat = game.seat(:partner)
  wrens_ends(seat, play).size == 1 and ways.any(way => wrens_ends(seat, way).size > 1)
}

// Tries insisting on this height, beside only flagging it, and says which rule applied.
fn expect_answer(progress: Progress, whim: Int, height: Height) -> Str {
  turn = progress.plays.size + 1
  flagged = after_a_round(progress, on_a_whim(progress.game(), whim, :fly(height)))
  insisted = after_a_round(progress, on_a_whim(progress.game(), whim, :insist(height)))
  usual = flagged.plays.get(turn) else return "you ended it"
  answer = insisted.plays[turn]
  if flagged.game().ending() is not none {
    expect answer == usual
    return "Wren ended it"
  }

  expect insisted.game().ending() is none
  game = insisted.game_before(turn)
  expect usual.signal != :lower or not is_needless_risk(game, usual, ways_to_play_on(game))
  ways = ways_to_go_along(game, height)
  if ways.is_empty() {
    expect answer == usual and answer.signal != :fly(height)
    return "out of reach"
  }

  expect answer.signal == :fly(height) and not is_needless_risk(game, answer, ways)
  if usual.signal != :fly(height) or is_needless_risk(game, usual, ways) { return "went along" }
  expect answer == usual
  "already agreed"
}

test "Wren goes along whenever it can, and otherwise answers as if you'd only flagged the height" {
  set_time_limit(120s)
  crossing = Crossing.all[each(0..Crossing.all.size)]
  var rules = Set<Text>(), rng = random.new(Int(crossing))
  for deal_number in 1..=20 {
    var progress = Progress { crossing, deal_number }
    while progress.game().ending() is none {
      whim = rng.below(8)
      for height in 1..=9 { rules.add(expect_answer(progress, whim, height)) }

      signal = Signal.fly(1 + rng.below(9)).with_insistence(whim < 4)
      progress = after_a_round(progress, on_a_whim(progress.game(), whim, signal))
    }
  }

  expect rules.size == 5
}

// Sums up every play, flag and plan of Wren's in 100 games, in which you play and flag at random.
fn fingerprint(crossing: Crossing) -> Int {
  var sum = 0, rng = random.new(Int(crossing))
  for deal_number in 1..=100 {
    var progress = Progress { crossing, deal_number }
    while progress.game().ending() is none {
      signal = if Height.of(rng.below(12)) is some(height) {
        Signal.fly(height)
      } else {
        :follow_card
      }

      progress = after_a_round(progress, on_a_whim(progress.game(), rng.below(8), signal))
    }

    plans = recollections(progress).flat_map(memory => memory.plan?.plays else [])
    for byte in json.encode(progress.plays + plans).bytes { sum = (sum * 257 + byte) % 999_999_937 }
  }

  sum
}

// Take these again only for a change that's meant to alter how Wren plays.
test "a game in which you never insist goes as it's been recorded" {
  set_time_limit(120s)
  expect Crossing.all.map(fingerprint) == [395916848, 582194489, 877963554, 709282003, 256840698]
}
