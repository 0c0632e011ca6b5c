// What the page says when Wren is short of a plan.
import test_tabs { css, wait }
import ./crossings { Crossing }
import ./half { Signal }
import ./partner { take_partners_turn }
import ./helpers { hang, open_deal, play, text_of }

with test_tabs

test "a flag that's lowered on the first turn only means that Wren has no plan yet" {
  tab = open_deal(:heron, 9)
  play(tab, "hang 4/4/+2 7")
  expect text_of(tab, ".turn")
    == "Your turn. Wren hung length 2, weight 1, rise −2, and lowered its flag. It has no plan yet."
}

// You end at height 3. On Wren's last two turns, no card of yours could have earned a star.
test "Wren lowers its flag when it has no plan, and says so then and afterward" {
  plays = "build 2/3/+2, build 3/2/+2, hang 2/2/0, build 2/1/-2, build 1/3/0, hang 3/4/-2, "
    + "build 1/2/-2, hang 4/2/0, hang 3/1/0, build 1/1/+2, hang 4/4/-1"
  tab = open_deal(:millbrook, 37, plays)
  expect text_of(tab, ".half.side-partner .flag") == "7"
  wait(2s)
  tab.reload()
  expect text_of(tab, ".turn").ends_with(", and lowered its flag. It has no plan yet.")
  expect tab.count(css(".half.side-partner .flag")) == 0

  play(tab, "hang 3/3/+1")
  expect text_of(tab, "#verdict") == "No crossing today"
  expect text_of(tab, ".side-partner .flags b") == "7, 5, 3, 5, 7, lowered, lowered"
  no_plan = "I lowered my flag, as I had no plan."
  expect text_of(tab, ".debrief li:nth-child(n+5) b")
    == "My flag of 7 followed my card. | {no_plan} | {no_plan}"
}

test "you can still win after a lowered flag, and Wren then says that it had no plan" {
  plays = "build 3/3/+1, build 2/1/-2, build 1/1/-1, build 1/2/+1, build 1/1/+2, hang 2/3/+2, "
    + "hang 4/4/-1, hang 3/2/-1, build 1/3/0"
  tab = open_deal(:millbrook, 213, plays)
  wait(2s)
  expect text_of(tab, ".turn")
    == "Your turn. Wren hung length 1, weight 2, rise −2, and lowered its flag. It has no plan yet."
  play(tab, "hang 3/4/-2")
  expect text_of(tab, ".turn").contains("Wren hung length 4, weight 1, rise +1")
  play(tab, "build 3/1/0")
  expect tab.count(css(".earned")) == 2
  expect text_of(tab, ".debrief li:nth-child(5) b") == "I lowered my flag, as I had no plan."
}

// Hanging card after card leaves your half far behind, so Wren is often short of a plan.
test "whatever you've flagged, Wren says that it has no plan yet just when its flag is lowered" (
  crossing: Crossing,
  deal_number: Int,
  signals: [Signal; 6],
) {
  var game = Game(crossing, deal_number)
  for signal in signals {
    seat = game.your_seat()
    card = seat.hand.first_where(card => not seat.own.would_tip(hang(card))) else return
    expect game.play(:you, hang(card, signal)) and take_partners_turn(edit game) is not none
    if game.ending() is not none { return }
    expect news(game).ends_with(", and lowered its flag. It has no plan yet.")
      == (game.half(:partner).flag() is none)
  }
}

test "the rules say that you may still win after a lowered flag" {
  tab = open_deal(:heron, 9)
  tab.click("Rules")
  expect tab.has_text(css(".rules"), "You may still win after a lowered flag.")
}
