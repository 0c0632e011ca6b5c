// A plain search of the joins that could still be made, to check Wren against. It shares nothing
// with Wren's planner, so that one slip can't change both.
import ./game { Game, Seat }
import ./half { Play }
import ./helpers { legal_plays, ways_to_play_on }
import ./join { Join }

pub data Place { reach: Int, height: Int }

// Everywhere that Wren could safely end, with this play and then the cards that it already holds.
pub fn wrens_ends(take seat: Seat, play: Play) -> List<Place> {
  seat.own.add(play)
  if seat.own.is_tipped() { return [] }
  if play.use == :build { seat.gap -= play.card.length }
  seat.hand.retain(card => card != play.card)
  seat.turns_left -= 2

  var ends: List<Place> = [Place { reach: seat.own.tip.reach, height: seat.own.tip.height }]
  if seat.gap == 0 or seat.turns_left < 1 { return ends }
  for next in legal_plays(seat) { ends.append(wrens_ends(seat, next)) }

  ends
}

// Everywhere that you might end for all that Wren knows, if your tower could bear any load.
pub fn your_ends(seat: Seat) -> List<Place> {
  var fewest_girders = Map<Place, Int>()
  fewest_girders[Place { reach: seat.other.tip.reach, height: seat.other.tip.height }] = 0
  for card in seat.unseen_cards() {
    for from, girders in copy fewest_girders {
      to = Place { reach: from.reach + card.length, height: from.height + card.rise }
      if girders >= seat.turns_left / 2 or to.reach > seat.other.tip.reach + seat.gap { continue }
      fewest_girders[to] = min(girders + 1, fewest_girders.get(to) else girders + 1)
    }
  }

  fewest_girders.keys()
}

// Makes these plays by the game's rules, with no draws, and with your half left as it is.
pub fn height_after(take seat: Seat, plays: [Play]) -> Int {
  for play in plays {
    expect seat.gap > 0 and seat.turns_left > 0 and seat.allows(play)
    seat.own.add(play)
    expect not seat.own.is_tipped()
    if play.use == :build { seat.gap -= play.card.length }
    seat.hand.retain(card => card != play.card)
    seat.turns_left -= 2
  }

  seat.own.tip.height
}

pub fn earns_a_star(span: Int, one: Place, other: Place) -> Bool {
  join = Join { gap: span - one.reach - other.reach, step: (one.height - other.height).abs() }
  join.gap >= 0 and join.grade().stars > 0
}

// Wren's safe plays that leave the game going and this height within its reach.
pub fn ways_to_go_along(game: Game, height: Int) -> List<Play> {
  seat = game.seat(:partner)
  ways_to_play_on(game).filter(play => wrens_ends(seat, play).any(end => end.height == height))
}

// Wren has more than one end just when a card that it kept can be played safely.
pub fn is_needless_risk(game: Game, play: Play, ways: [Play]) -> Bool {
  seat = game.seat(:partner)
  wrens_ends(seat, play).size == 1 and ways.any(way => wrens_ends(seat, way).size > 1)
}
