// How Wren answers when you insist on a height.
import random
import test_tabs { css }
import ./cards { card_of }
import ./crossings { Crossing }
import ./game { Game }
import ./half { Half, Signal }
import ./helpers {
  after_a_round, build, card_label, choose_flag, hang, on_a_whim, open_deal, play, seat_with,
  text_of, to_a_gap_of_one, to_the_last_turn, ways_to_play_on,
}
import ./model { is_needless_risk, ways_to_go_along }
import ./partner { choose }
import ./progress { Progress }

test "the partner goes along by its best play toward your height, though it likes another better" {
  var seat = Seat { ..seat_with([card_of(3, 1), card_of(3, -1)], 7), other: Half(3, 20) }
  var flagged = copy seat
  flagged.other.add(hang(card_of(1, 2), :fly(6)))
  expect choose(flagged) == build(card_of(3, -1), :fly(4))

  // Hanging the other card would keep 6 within reach too.
  seat.other.add(hang(card_of(1, 2), :insist(6)))
  expect choose(seat) == build(card_of(3, 1), :fly(6))
}

test "the partner takes the shortest way to your height if it expects no star there" {
  // Your half is at 1, and your tower can't take a girder.
  var seat = Seat {
    ..seat_with([card_of(1, 1), card_of(2, 1), card_of(2, 2), card_of(3, 0)], 9),
    other: Half(1, 0),
  }

  var flagged = copy seat
  flagged.other.add(hang(card_of(1, -1), :fly(7)))
  expect choose(flagged)?.signal == :lower
  seat.other.add(hang(card_of(1, -1), :insist(7)))
  expect choose(seat) == build(card_of(2, 2), :fly(7))
}

test "going along, Wren keeps a safe play for its next turn" with test_tabs {
  tab = open_deal(:lantern, 405)
  play(tab, "hang 2/3/-1 6!, hang 1/2/-2 6!, build 2/4/+1 4!, hang 3/3/+1 5!, build 2/1/-2 4")
  expect text_of(tab, ".side-partner .load b") == "1"
  play(tab, "hang 2/3/+2 5!")
  expect ["4/4/+2", "4/3/-2", "3/4/-2"].any(
    card => text_of(tab, ".turn")
      .ends_with("Wren hung {card_label(card)}, and flagged height 5. It went along with you.")
  )
  choose_flag(tab, :follow_card)
  play(tab, "build 2/2/0")
  expect text_of(tab, ".standing dd").ends_with("| 0 | 0") and tab.count(css(".tipped")) == 0
}

test "Wren goes along without closing the gap, and afterward says so and names its plan"
    with test_tabs {
  tab = open_deal(:millbrook, 1, to_a_gap_of_one)
  play(tab, "hang 2/1/-2 8!")
  cards = ["4/3/-2", "2/3/+2", "2/3/-1"]
  expect cards.any(
    card => text_of(tab, ".turn")
      == "Your turn. Wren hung {card_label(card)}, and flagged height 8. It went along with you."
  )
  expect text_of(tab, ".measure") == "gap 1"

  play(tab, "build 1/1/-1")
  if each(false, true) { tab.reload() }
  expect text_of(tab, "#reason") == "You met at height 6, with no gap and no step."
  expect tab.count(css(".earned")) == 3
  expect text_of(tab, ".side-you .flags b") == "5, 6, 3, 7, 8!, 8"
  hopes = tab.texts(css(".debrief li b"))
  expect hopes.map(hope => hope.contains("along")) == [false, false, false, false, true]
  expect hopes[4].starts_with("I went along with you. I flagged 8, and meant to ")
  expect hopes[4].ends_with("build length 1, weight 1, rise +2.")
}

test "Wren closes the gap if it would have anyway, which is only going along at your height"
    with test_tabs {
  tab = open_deal(:millbrook, 5, "hang 2/3/-1, build 4/3/-2, build 1/1/-1, hang 4/4/+2")
  (height, reply) = each((4, ""), (3, "I went along with you. "))
  play(tab, "build 4/1/+1 {height}!")
  expect text_of(tab, "#reason") == "You met at height 3, with no gap and no step."
  expect tab.count(css(".earned")) == 3 and text_of(tab, ".side-you .flags b") == "2, 2, {height}!"
  expect text_of(tab, ".debrief li:last-child")
    == "I built length 3, weight 1, rise 0. {reply}I flagged 3, and meant to stay put."
  expect tab.screen().contains("along") == (height == 3)
}

test "on its last turn Wren plays as if you'd only flagged the height" with test_tabs {
  tab = open_deal(:frost, 21, to_the_last_turn)
  play(tab, each("hang 2/4/+1 2", "hang 2/4/+1 2!"))
  expect text_of(tab, ".debrief li:last-child")
    == "I built length 4, weight 4, rise +2. I flagged 4, and meant to stay put."
  expect tab.count(css(".earned")) == 1
}

test "Wren won't bluff to go along, and says that it couldn't" with test_tabs {
  tab = open_deal(:frost, 2)
  play(tab, "hang 1/1/-1 9!")
  expect text_of(tab, ".turn")
    == "Your turn. Wren built length 2, weight 1, rise −2, and flagged height 2. "
      + "It couldn't go along with you."
}

test "if Wren can't go along and has no plan, it only says that it has none" with test_tabs {
  tab = open_deal(:heron, 9)
  play(tab, "hang 4/4/+2 7!")
  expect text_of(tab, ".turn")
    == "Your turn. Wren hung length 2, weight 1, rise −2, and lowered its flag. It has no plan yet."
}

test "insisting binds one answer, and after that yours is an ordinary flag" {
  var game = Game(:frost, 2)
  expect game.play(:you, hang(card_of(1, -1), :insist(5)))
  var seat = game.seat(:partner)
  expect choose(seat)?.signal == :fly(5)
  seat.other.add(hang(card_of(1, 2), :fly(5)))
  expect choose(seat)?.signal == :fly(2)
}

// Tries insisting on this height, beside only flagging it, and says which rule applied.
fn expect_answer(progress: Progress, whim: Int, height: Height) -> Str {
  turn = progress.plays.size + 1
  flagged = after_a_round(progress, on_a_whim(progress.game(), whim, :fly(height)))
  insisted = after_a_round(progress, on_a_whim(progress.game(), whim, :insist(height)))
  usual = flagged.plays.get(turn) else return "you ended it"
  answer = insisted.plays[turn]
  if flagged.game().ending() is not none {
    expect answer == usual
    return "Wren ended it"
  }

  expect insisted.game().ending() is none
  game = insisted.game_before(turn)
  expect usual.signal != :lower or not is_needless_risk(game, usual, ways_to_play_on(game))
  ways = ways_to_go_along(game, height)
  if ways.is_empty() {
    expect answer == usual and answer.signal != :fly(height)
    return "out of reach"
  }

  expect answer.signal == :fly(height) and not is_needless_risk(game, answer, ways)
  if usual.signal != :fly(height) or is_needless_risk(game, usual, ways) { return "went along" }
  expect answer == usual
  "already agreed"
}

test "Wren goes along whenever it can, and otherwise answers as if you'd only flagged the height" {
  set_time_limit(120s)
  crossing = Crossing.all[each(0..Crossing.all.size)]
  var rules = Set<Text>(), rng = random.new(Int(crossing))
  for deal_number in 1..=20 {
    var progress = Progress { crossing, deal_number }
    while progress.game().ending() is none {
      whim = rng.below(8)
      for height in 1..=9 { rules.add(expect_answer(progress, whim, height)) }

      signal = Signal.fly(1 + rng.below(9)).with_insistence(whim < 4)
      progress = after_a_round(progress, on_a_whim(progress.game(), whim, signal))
    }
  }

  expect rules.size == 5
}
