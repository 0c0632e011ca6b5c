// What the page says when Wren is short of a plan or of a safe play.
import test_tabs { BrowserTab, css, open_blank_tab, wait }
import ./crossings { Crossing }
import ./half { Play, Signal }
import ./partner { take_partners_turn }
import ./helpers { card_label, choose_flag, hang, open_deal, play, text_of }

with test_tabs

test "a flag that's lowered on the first turn only means that Wren has no plan yet" {
  tab = open_deal(:heron, 9)
  play(tab, "hang 4/4/+2 7")
  expect text_of(tab, ".turn")
    == "Your turn. Wren hung length 2, weight 1, rise −2, and lowered its flag. It has no plan yet."
}

test "Wren doesn't hang its only climbing card when another play keeps a plan" {
  tab = open_deal(:heron, 99)
  play(tab, "build 3/3/+1")
  expect not text_of(tab, ".turn").contains("hung length 2, weight 4, rise +1")
  expect text_of(tab, ".turn").ends_with(", and flagged height 4.")
}

test "you can still win after a lowered flag, and Wren then says that it had no plan" {
  plays = "build 3/3/+1, build 2/1/-2, build 1/1/-1, build 1/2/+1, build 1/1/+2, hang 2/3/+2, "
    + "hang 4/4/-1, hang 3/2/-1, build 1/3/0"
  tab = open_deal(:millbrook, 213, plays)
  wait(2s)
  expect text_of(tab, ".turn")
    == "Your turn. Wren hung length 1, weight 2, rise −2, and lowered its flag. It has no plan yet."
  play(tab, "hang 3/4/-2")
  expect text_of(tab, ".turn").contains("Wren hung length 4, weight 1, rise +1")
  play(tab, "build 3/1/0")
  expect tab.count(css(".earned")) == 2
  expect text_of(tab, ".debrief li:nth-child(5) b") == "I lowered my flag, as I had no plan."
}

// Hanging card after card leaves your half far behind, so Wren is often short of a plan.
test "whatever you've flagged, Wren says that it has no plan yet just when its flag is lowered" (
  crossing: Crossing,
  deal_number: Int,
  signals: [Signal; 6],
) {
  var game = Game(crossing, deal_number)
  for signal in signals {
    seat = game.your_seat()
    card = seat.hand.first_where(card => not seat.own.would_tip(hang(card))) else return
    expect game.play(:you, hang(card, signal)) and take_partners_turn(edit game) is not none
    if game.ending() is not none { return }
    expect news(game).ends_with(", and lowered its flag. It has no plan yet.")
      == (game.half(:partner).flag() is none)
  }
}

test "going along, Wren keeps a safe play for its next turn" {
  tab = open_deal(:lantern, 405)
  play(tab, "hang 2/3/-1 6!, hang 1/2/-2 6!, build 2/4/+1 4!, hang 3/3/+1 5!, build 2/1/-2 4")
  expect text_of(tab, ".side-partner .load b") == "1"
  play(tab, "hang 2/3/+2 5!")
  expect ["4/4/+2", "4/3/-2", "3/4/-2"].any(
    card => text_of(tab, ".turn")
      .ends_with("Wren hung {card_label(card)}, and flagged height 5. It went along with you.")
  )
  choose_flag(tab, :follow_card)
  play(tab, "build 2/2/0")
  expect text_of(tab, ".standing dd").ends_with("| 0 | 0") and tab.count(css(".tipped")) == 0
}

test "lowering its flag, Wren keeps a safe play for its next turn" {
  tab = open_deal(:lantern, 2208)
  play(tab, "build 2/1/-2, hang 2/3/-1, build 1/1/+2, build 3/2/-1")
  expect text_of(tab, ".side-partner .load b") == "−12"
  play(tab, "hang 4/1/+1")
  builds = ["4/4/+2", "4/4/-1", "3/4/-2"].map(card => "built {card_label(card)}")
  expect (builds + ["hung {card_label("3/1/0")}"]).any(
    answer => text_of(tab, ".turn").contains(answer)
  )
  play(tab, "hang 3/3/+1")
  expect text_of(tab, ".turn b") == "Your last turn." and tab.count(css(".tipped")) == 0
}

test "the rules say that you may still win after a lowered flag" {
  tab = open_deal(:heron, 9)
  tab.click("Rules")
  expect tab.has_text(css(".rules"), "You may still win after a lowered flag.")
}
