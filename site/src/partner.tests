// How Wren plays and flags. Its answers when you insist are in going_along.tests.
import json
import random
import test_tabs { css }
import ./cards { Card, card_of }
import ./crossings { Crossing }
import ./debrief { recollections }
import ./half { Half, Height, Signal }
import ./helpers {
  after_a_round, build, card_label, hang, legal_plays, marked, old_save, on_a_whim, open_deal,
  open_save, play, played_out, plays_on, seat_with, stand_in, text_of, to_the_last_turn,
  ways_to_play_on, written, your_height,
}
import ./model { Place, earns_a_star, height_after, wrens_ends, your_ends }
import ./progress { DealNumber, Progress }

test "the partner plays once, and only after you" {
  var progress = Progress {}
  progress.add_partners_play()
  expect progress.plays.is_empty()
  progress = after_a_round(progress, stand_in(progress.game()))
  progress.add_partners_play()
  expect progress.plays.size == 2
}

test "the partner makes a seamless join when it can" {
  expect choose(seat_with([card_of(3, 1), card_of(3, 0)], 3)) == build(card_of(3, 0), :fly(5))
}

test "the partner gives up a seamless join that would tip its tower" {
  chosen = choose(seat_with([card_of(4, 0), card_of(1, 2)], 4, limit: 7))
  expect chosen?.card == card_of(1, 2)
}

test "the partner still plays when every play tips its tower" {
  expect choose(seat_with([card_of(4, 2)], 3, limit: 7)) == hang(card_of(4, 2), :lower)
}

test "the partner builds toward your flag" {
  var seat = seat_with([card_of(3, 1), card_of(3, -1)], 7)
  rise = each(-1, 1)

  // A flag that you've set counts, and not the card that went with it.
  seat.other.add(each(hang(card_of(1, rise)), hang(card_of(1, -rise), :fly(5 + rise))))
  expect choose(seat) == build(card_of(3, rise), :fly(5 + rise))
}

test "the partner flags where it can meet, whichever way its counterweight points" {
  rise = each(-1, 1)
  counterweight = Card { length: 4, weight: 3, rise: each(-1, 1) }

  // This card would join your half, but not until there's a counterweight.
  closer = Card { length: 3, weight: 4, rise }
  var seat = Seat { ..seat_with([counterweight, closer], 3, limit: 12), other: Half(5 + rise, 20) }
  seat.own.add(build(Card { length: 1, weight: 1, rise: 0 }))
  expect choose(seat) == hang(counterweight, :fly(5 + rise))
}

test "the partner sees the height of your flag, and not how you set it" (
  crossing: Crossing,
  deal_number: Int,
) {
  game = Game(crossing, deal_number)
  followed = game.after(hang(game.your_seat().hand[0])) else panic("a card can always be hung")
  flag = followed.half(:you).flag() else panic("a card always points somewhere")
  chosen = game.after(hang(game.your_seat().hand[0], :fly(flag))) else panic("it's the same play")
  expect partners_play(followed) == partners_play(chosen)
}

test "in a tie, the partner leaves its flag where it is" {
  // After a counterweight, either girder would close the gap with a step of 1. Your tower can't
  // take a girder, so waiting for you is no use.
  girders = [-1, 1].map(rise => Card { length: 3, weight: 4, rise })
  var seat = Seat {
    ..seat_with(girders + [card_of(4, 1)], 3, limit: 9),
    other: Half(5, 0),
    turns_left: 3,
  }

  flag: Height = each(4, 6)
  seat.own.add(hang(card_of(1, -1), :fly(flag)))
  expect choose(seat) == hang(card_of(4, 1), :fly(flag))
}

// Wren's flag is at 7, and on its fifth turn it rates meeting at 6 and at 7 just the same.
test "Wren stands by a flag that it liked as well as any other height" with test_tabs {
  plays = "hang 2/3/-1, hang 3/3/+1, build 1/2/+1, build 1/3/0, build 1/2/-2, hang 1/1/-1, "
    + "hang 3/2/-1, build 4/4/+2 7, build 2/1/-2 5"
  tab = open_save(json.encode(played_out(written(:frost, 277, plays))))
  expect text_of(tab, ".debrief li:nth-child(5) b").starts_with("I flagged 7, and meant to ")
}

test "the partner lowers its flag while it sees no star, and raises it again with a better card" {
  var seat = Seat {
    ..seat_with([card_of(1, 2), card_of(2, 2)], 1),
    other: Half(1, 0),
    turns_left: 3,
  }

  first = choose(seat) else panic("no play")
  expect first.use == :hang and first.signal == :lower
  seat.own.add(first)
  seat.hand = [card_of(1, -2)]
  expect choose(seat) == build(card_of(1, -2), :fly(3))
}

test "Wren doesn't hang its only climbing card when another play keeps a plan" with test_tabs {
  tab = open_deal(:heron, 99)
  play(tab, "build 3/3/+1")
  expect not text_of(tab, ".turn").contains("hung length 2, weight 4, rise +1")
  expect text_of(tab, ".turn").ends_with(", and flagged height 4.")
}

test "lowering its flag, Wren keeps a safe play for its next turn" with test_tabs {
  tab = open_deal(:lantern, 2208)
  play(tab, "build 2/1/-2, hang 2/3/-1, build 1/1/+2, build 3/2/-1")
  expect text_of(tab, ".side-partner .load b") == "−12"
  play(tab, "hang 4/1/+1")
  builds = ["4/4/+2", "4/4/-1", "3/4/-2"].map(card => "built {card_label(card)}")
  expect (builds + ["hung {card_label("3/1/0")}"]).any(
    answer => text_of(tab, ".turn").contains(answer)
  )
  play(tab, "hang 3/3/+1")
  expect text_of(tab, ".turn b") == "Your last turn." and tab.count(css(".tipped")) == 0
}

test "with the last play of a game, Wren flags where its half ends" with test_tabs {
  tab = open_save(old_save(:frost, 21, to_the_last_turn))
  expect text_of(tab, ".side-you .load b") == "9" and your_height(tab, 4) and marked(tab) == "4"
  play(tab, "hang 2/4/+1")
  endings: List<Text> = [
    "I built length 4, weight 4, rise +2. I flagged 4, and meant to stay put.",
    "I built length 4, weight 1, rise +1. I flagged 3, and meant to stay put.",
  ]
  expect endings.has(text_of(tab, ".debrief li:last-child")) and tab.count(css(".earned")) == 1
}

test "Wren only flags a height that its plan reaches and that could earn a star or was insisted on, and flags one if it can" (
  crossing: Crossing,
  deal_number: DealNumber,
  whims: [(u8, Signal); 7],
) {
  set_time_limit(120s)
  var progress = Progress { crossing, deal_number }
  for (whim, signal) in whims {
    progress = after_a_round(progress, on_a_whim(progress.game(), whim, signal))
  }

  memories = recollections(progress)
  expect memories.size == progress.plays.size / 2
  for round, memory in memories {
    seat = progress.game_before(2 * round + 1).seat(:partner)
    wrens = wrens_ends(seat, memory.piece.play)
    expect memory.piece.play.signal != :follow_card
    expect memory.plan?.height == memory.piece.flag
    if memory.plan is some(plan) {
      height = plan.height
      expect height_after(seat, [progress.plays[2 * round + 1]] + plan.plays) == height
      yours = your_ends(seat)
      hoped_for = wrens.filter(end => end.height == height)
      expect memory.went_along == (progress.plays[2 * round].signal == :insist(height))
      expect memory.went_along
        or hoped_for.any(end => yours.any(other => earns_a_star(crossing.span, end, other)))
    } else {
      expect not memory.went_along
      yours = Place { reach: seat.other.tip.reach, height: seat.other.tip.height }
      expect not wrens.any(end => earns_a_star(crossing.span, end, yours))
      game = progress.game_before(2 * round + 1)
      if plays_on(game, progress.plays[2 * round + 1]) {
        others = ways_to_play_on(game).flat_map(play => wrens_ends(seat, play))
        expect not others.any(end => earns_a_star(crossing.span, end, yours))
      }
    }
  }
}

test "however you play, the partner answers, and tips only if it must" (
  crossing: Crossing,
  deal_number: Int,
  whims: [(u8, Signal); 7],
) {
  var game = Game(crossing, deal_number)
  for (whim, signal) in whims {
    if not game.play(:you, on_a_whim(game, whim, signal)) or game.ending() is not none { return }

    could_stand = legal_plays(game.seat(:partner)).any(play => stands_after(game, play))
    expect take_partners_turn(edit game) is not none
    expect game.half(:partner).is_tipped() == not could_stand
    expect_last_flag(game)
  }
}

// If the partner has just ended the game, its flag is where its half ends, or lowered for no star.
fn expect_last_flag(game: Game) {
  ending = game.ending() else return
  half = game.half(:partner)
  expect half.flag() == if ending.stars() > 0 { Height.of(half.tip.height) } else { none }
}

fn stands_after(take game: Game, play: Play) -> Bool {
  game.play(:partner, play) and game.ending() != :tipped(:partner)
}

// Counts the games that end with 0 to 3 stars, and then those in which a tower tips.
fn tally(crossing: Crossing, deals: Int) -> List<Int> {
  var counts = List.filled(5, 0)
  for deal_number in 1..=deals {
    var game = Game(crossing, deal_number)
    while game.to_play() is some(side) {
      play = choose(game.seat(side)) else panic("a hand ran out")
      if not game.play(side, play) { panic("a chosen play was refused") }
      if side == :partner { expect_last_flag(game) }
    }

    counts[if game.ending() is some(:graded(join)) { join.grade().stars } else { 4 }] += 1
  }

  counts
}

test "two builders as good as the partner often meet, and seldom tip" {
  set_time_limit(120s)
  counts = tally(Crossing.all[each(0..Crossing.all.size)], 30)
  expect counts[3] >= 10 and counts[4] <= 3
}

// These are the figures from when each flag had to follow its card.
test "choosing for both seats, the partner earns three stars as often as it did, and none as seldom" {
  set_time_limit(120s)
  (crossing, seamless, starless) = each(
    (Crossing.millbrook, 881, 11),
    (Crossing.heron, 785, 23),
    (Crossing.ember, 695, 47),
    (Crossing.frost, 635, 58),
    (Crossing.lantern, 590, 75),
  )
  counts = tally(crossing, 1000)
  expect counts[3] >= seamless and counts[0] + counts[4] <= starless
}

// Sums up every play, flag and plan of Wren's in 100 games, in which you play and flag at random.
fn fingerprint(crossing: Crossing) -> Int {
  var sum = 0, rng = random.new(Int(crossing))
  for deal_number in 1..=100 {
    var progress = Progress { crossing, deal_number }
    while progress.game().ending() is none {
      signal = if Height.of(rng.below(12)) is some(height) {
        Signal.fly(height)
      } else {
        :follow_card
      }

      progress = after_a_round(progress, on_a_whim(progress.game(), rng.below(8), signal))
    }

    plans = recollections(progress).flat_map(memory => memory.plan?.plays else [])
    for byte in json.encode(progress.plays + plans).bytes { sum = (sum * 257 + byte) % 999_999_937 }
  }

  sum
}

// Take these again only for a change that's meant to alter how Wren plays.
test "a game in which you never insist goes as it's been recorded" {
  set_time_limit(120s)
  expect Crossing.all.map(fingerprint) == [395916848, 582194489, 877963554, 709282003, 256840698]
}
