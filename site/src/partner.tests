import ./cards { Card, card_of }
import ./crossings { Crossing }
import ./half { Half }

fn build(card: Card) -> Play { Play { card, use: :build } }
fn hang(card: Card) -> Play { Play { card, use: :hang } }

fn seat_with(hand: List<Card>, gap: Int, limit: Size = 20) -> Seat {
  Seat { hand, own: Half(5, limit), other: Half(5, 20), gap, turns_left: 5 }
}

test "the partner makes a seamless join when it can" {
  expect choose(seat_with([card_of(3, 1), card_of(3, 0)], 3)) == build(card_of(3, 0))
}

test "the partner gives up a seamless join that would tip its tower" {
  chosen = choose(seat_with([card_of(4, 0), card_of(1, 2)], 4, limit: 7))
  expect chosen?.card == card_of(1, 2)
}

test "the partner still plays when every play tips its tower" {
  expect choose(seat_with([card_of(4, 2)], 3, limit: 7)) == hang(card_of(4, 2))
}

test "the partner builds toward your flag" {
  var seat = seat_with([card_of(3, 1), card_of(3, -1)], 7)
  rise = each(-1, 1)
  seat.other.add(hang(card_of(1, rise)))
  expect choose(seat) == build(card_of(3, rise))
}

test "of two equal counterweights, the partner hangs the one that points where it can meet" {
  rise = each(-1, 1)
  pointers = [-1, 1].map(way => Card { length: 4, weight: 3, rise: way })

  // This card would join your half, but not until there's a counterweight.
  closer = Card { length: 3, weight: 4, rise }
  var seat = Seat { ..seat_with(pointers + [closer], 3, limit: 12), other: Half(5 + rise, 20) }
  seat.own.add(build(Card { length: 1, weight: 1, rise: 0 }))
  expect choose(seat) == hang(Card { length: 4, weight: 3, rise })
}

test "however you play, the partner answers, and tips only if it must" (
  crossing: Crossing,
  deal_number: Int,
  whims: [u8; 7],
) {
  var game = Game(crossing, deal_number)
  for whim in whims {
    seat = game.seat(:you)
    safe = allowed_plays(seat).filter(play => not seat.own.would_tip(play))
    if safe.is_empty() or not game.play(:you, safe[whim % safe.size]) { return }
    if game.ending() is not none { return }

    could_stand = allowed_plays(game.seat(:partner)).any(play => stands_after(game, play))
    expect take_partners_turn(edit game) is not none
    expect game.half(:partner).is_tipped() == not could_stand
  }
}

fn stands_after(take game: Game, play: Play) -> Bool {
  game.play(:partner, play) and game.ending() != :tipped(:partner)
}

// Counts the games that end with 0 to 3 stars, and then those in which a tower tips.
fn tally(crossing: Crossing, deals: Int) -> List<Int> {
  var counts = List.filled(5, 0)
  for deal_number in 1..=deals {
    var game = Game(crossing, deal_number)
    while game.to_play() is some(side) {
      play = choose(game.seat(side)) else panic("a hand ran out")
      if not game.play(side, play) { panic("a chosen play was refused") }
    }

    counts[if game.ending() is some(:graded(join)) { join.grade().stars } else { 4 }] += 1
  }

  counts
}

test "two builders as good as the partner often meet, and seldom tip" {
  set_time_limit(120s)
  counts = tally(Crossing.all[each(0..Crossing.all.size)], 30)
  expect counts[3] >= 10 and counts[4] <= 3
}
