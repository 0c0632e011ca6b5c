import ./cards { Card, card_of }
import ./crossings { Crossing }
import ./half { Half, Height, Signal }
import ./progress { Progress }
import ./helpers { after_a_round, build, hang, legal_plays, on_a_whim, stand_in }

fn seat_with(hand: List<Card>, gap: Int, limit: Size = 20) -> Seat {
  Seat { hand, own: Half(5, limit), other: Half(5, 20), gap, turns_left: 5 }
}

test "the partner makes a seamless join when it can" {
  expect choose(seat_with([card_of(3, 1), card_of(3, 0)], 3)) == build(card_of(3, 0), :fly(5))
}

test "the partner gives up a seamless join that would tip its tower" {
  chosen = choose(seat_with([card_of(4, 0), card_of(1, 2)], 4, limit: 7))
  expect chosen?.card == card_of(1, 2)
}

test "the partner still plays when every play tips its tower" {
  expect choose(seat_with([card_of(4, 2)], 3, limit: 7)) == hang(card_of(4, 2), :lower)
}

test "the partner builds toward your flag" {
  var seat = seat_with([card_of(3, 1), card_of(3, -1)], 7)
  rise = each(-1, 1)

  // A flag that you've set counts, and not the card that went with it.
  seat.other.add(each(hang(card_of(1, rise)), hang(card_of(1, -rise), :fly(5 + rise))))
  expect choose(seat) == build(card_of(3, rise), :fly(5 + rise))
}

test "the partner flags where it can meet, whichever way its counterweight points" {
  rise = each(-1, 1)
  counterweight = Card { length: 4, weight: 3, rise: each(-1, 1) }

  // This card would join your half, but not until there's a counterweight.
  closer = Card { length: 3, weight: 4, rise }
  var seat = Seat { ..seat_with([counterweight, closer], 3, limit: 12), other: Half(5 + rise, 20) }
  seat.own.add(build(Card { length: 1, weight: 1, rise: 0 }))
  expect choose(seat) == hang(counterweight, :fly(5 + rise))
}

test "the partner sees the height of your flag, and not how you set it" (
  crossing: Crossing,
  deal_number: Int,
) {
  game = Game(crossing, deal_number)
  followed = game.after(hang(game.your_seat().hand[0])) else panic("a card can always be hung")
  flag = followed.half(:you).flag() else panic("a card always points somewhere")
  chosen = game.after(hang(game.your_seat().hand[0], :fly(flag))) else panic("it's the same play")
  expect partners_play(followed) == partners_play(chosen)
}

test "in a tie, the partner leaves its flag where it is" {
  // After a counterweight, either girder would close the gap with a step of 1. Your tower can't
  // take a girder, so waiting for you is no use.
  girders = [-1, 1].map(rise => Card { length: 3, weight: 4, rise })
  var seat = Seat {
    ..seat_with(girders + [card_of(4, 1)], 3, limit: 9),
    other: Half(5, 0),
    turns_left: 3,
  }

  flag: Height = each(4, 6)
  seat.own.add(hang(card_of(1, -1), :fly(flag)))
  expect choose(seat) == hang(card_of(4, 1), :fly(flag))
}

test "the partner lowers its flag while it sees no star, and raises it again with a better card" {
  var seat = Seat {
    ..seat_with([card_of(1, 2), card_of(2, 2)], 1),
    other: Half(1, 0),
    turns_left: 3,
  }

  first = choose(seat) else panic("no play")
  expect first.use == :hang and first.signal == :lower
  seat.own.add(first)
  seat.hand = [card_of(1, -2)]
  expect choose(seat) == build(card_of(1, -2), :fly(3))
}

test "the partner goes along by its best play toward your height, though it likes another better" {
  var seat = Seat { ..seat_with([card_of(3, 1), card_of(3, -1)], 7), other: Half(3, 20) }
  var flagged = copy seat
  flagged.other.add(hang(card_of(1, 2), :fly(6)))
  expect choose(flagged) == build(card_of(3, -1), :fly(4))

  // Hanging the other card would keep 6 within reach too.
  seat.other.add(hang(card_of(1, 2), :insist(6)))
  expect choose(seat) == build(card_of(3, 1), :fly(6))
}

test "the partner takes the shortest way to your height if it expects no star there" {
  // Your half is at 1, and your tower can't take a girder.
  var seat = Seat {
    ..seat_with([card_of(1, 1), card_of(2, 1), card_of(2, 2), card_of(3, 0)], 9),
    other: Half(1, 0),
  }

  var flagged = copy seat
  flagged.other.add(hang(card_of(1, -1), :fly(7)))
  expect choose(flagged)?.signal == :lower
  seat.other.add(hang(card_of(1, -1), :insist(7)))
  expect choose(seat) == build(card_of(2, 2), :fly(7))
}

test "insisting binds one answer, and after that yours is an ordinary flag" {
  var game = Game(:frost, 2)
  expect game.play(:you, hang(card_of(1, -1), :insist(5)))
  var seat = game.seat(:partner)
  expect choose(seat)?.signal == :fly(5)
  seat.other.add(hang(card_of(1, 2), :fly(5)))
  expect choose(seat)?.signal == :fly(2)
}

test "however you play, the partner answers, and tips only if it must" (
  crossing: Crossing,
  deal_number: Int,
  whims: [(u8, Signal); 7],
) {
  var game = Game(crossing, deal_number)
  for (whim, signal) in whims {
    if not game.play(:you, on_a_whim(game, whim, signal)) or game.ending() is not none { return }

    could_stand = legal_plays(game.seat(:partner)).any(play => stands_after(game, play))
    expect take_partners_turn(edit game) is not none
    expect game.half(:partner).is_tipped() == not could_stand
    expect_last_flag(game)
  }
}

// If the partner has just ended the game, its flag is where its half ends, or lowered for no star.
fn expect_last_flag(game: Game) {
  ending = game.ending() else return
  half = game.half(:partner)
  expect half.flag() == if ending.stars() > 0 { Height.of(half.tip.height) } else { none }
}

fn stands_after(take game: Game, play: Play) -> Bool {
  game.play(:partner, play) and game.ending() != :tipped(:partner)
}

// Counts the games that end with 0 to 3 stars, and then those in which a tower tips.
fn tally(crossing: Crossing, deals: Int) -> List<Int> {
  var counts = List.filled(5, 0)
  for deal_number in 1..=deals {
    var game = Game(crossing, deal_number)
    while game.to_play() is some(side) {
      play = choose(game.seat(side)) else panic("a hand ran out")
      if not game.play(side, play) { panic("a chosen play was refused") }
      if side == :partner { expect_last_flag(game) }
    }

    counts[if game.ending() is some(:graded(join)) { join.grade().stars } else { 4 }] += 1
  }

  counts
}

test "two builders as good as the partner often meet, and seldom tip" {
  set_time_limit(120s)
  counts = tally(Crossing.all[each(0..Crossing.all.size)], 30)
  expect counts[3] >= 10 and counts[4] <= 3
}

// These are the figures from when each flag had to follow its card.
test "choosing for both seats, the partner earns three stars as often as it did, and none as seldom" {
  set_time_limit(120s)
  (crossing, seamless, starless) = each(
    (Crossing.millbrook, 881, 11),
    (Crossing.heron, 785, 23),
    (Crossing.ember, 695, 47),
    (Crossing.frost, 635, 58),
    (Crossing.lantern, 590, 75),
  )
  counts = tally(crossing, 1000)
  expect counts[3] >= seamless and counts[0] + counts[4] <= starless
}

test "the partner plays once, and only after you" {
  var progress = Progress {}
  progress.add_partners_play()
  expect progress.plays.is_empty()
  progress = after_a_round(progress, stand_in(progress.game()))
  progress.add_partners_play()
  expect progress.plays.size == 2
}
