// What the page says when Wren is short of a plan or of a safe play, and when a save is lost.
import json
import test_tabs { BrowserTab, css, open_blank_tab, wait }
import ./crossings { Crossing }
import ./half { Play, Signal }
import ./partner { take_partners_turn }
import ./helpers {
  card_label, choose_flag, hang, old_save, open_deal, open_save, play, text_of, to_the_last_turn,
  written,
}
import ./progress { Progress }

with test_tabs

test "a flag that's lowered on the first turn only means that Wren has no plan yet" {
  tab = open_deal(:heron, 9)
  play(tab, "hang 4/4/+2 7")
  expect text_of(tab, ".turn")
    == "Your turn. Wren hung length 2, weight 1, rise −2, and lowered its flag. It has no plan yet."
}

test "Wren doesn't hang its only climbing card when another play keeps a plan" {
  tab = open_deal(:heron, 99)
  play(tab, "build 3/3/+1")
  expect not text_of(tab, ".turn").contains("hung length 2, weight 4, rise +1")
  expect text_of(tab, ".turn").ends_with(", and flagged height 4.")
}

test "you can still win after a lowered flag, and Wren then says that it had no plan" {
  plays = "build 3/3/+1, build 2/1/-2, build 1/1/-1, build 1/2/+1, build 1/1/+2, hang 2/3/+2, "
    + "hang 4/4/-1, hang 3/2/-1, build 1/3/0"
  tab = open_deal(:millbrook, 213, plays)
  wait(2s)
  expect text_of(tab, ".turn")
    == "Your turn. Wren hung length 1, weight 2, rise −2, and lowered its flag. It has no plan yet."
  play(tab, "hang 3/4/-2")
  expect text_of(tab, ".turn").contains("Wren hung length 4, weight 1, rise +1")
  play(tab, "build 3/1/0")
  expect tab.count(css(".earned")) == 2
  expect text_of(tab, ".debrief li:nth-child(5) b") == "I lowered my flag, as I had no plan."
}

// Hanging card after card leaves your half far behind, so Wren is often short of a plan.
test "whatever you've flagged, Wren says that it has no plan yet just when its flag is lowered" (
  crossing: Crossing,
  deal_number: Int,
  signals: [Signal; 6],
) {
  var game = Game(crossing, deal_number)
  for signal in signals {
    seat = game.your_seat()
    card = seat.hand.first_where(card => not seat.own.would_tip(hang(card))) else return
    expect game.play(:you, hang(card, signal)) and take_partners_turn(edit game) is not none
    if game.ending() is not none { return }
    expect news(game).ends_with(", and lowered its flag. It has no plan yet.")
      == (game.half(:partner).flag() is none)
  }
}

test "going along, Wren keeps a safe play for its next turn" {
  tab = open_deal(:lantern, 405)
  play(tab, "hang 2/3/-1 6!, hang 1/2/-2 6!, build 2/4/+1 4!, hang 3/3/+1 5!, build 2/1/-2 4")
  expect text_of(tab, ".side-partner .load b") == "1"
  play(tab, "hang 2/3/+2 5!")
  expect ["4/4/+2", "4/3/-2", "3/4/-2"].any(
    card => text_of(tab, ".turn")
      .ends_with("Wren hung {card_label(card)}, and flagged height 5. It went along with you.")
  )
  choose_flag(tab, :follow_card)
  play(tab, "build 2/2/0")
  expect text_of(tab, ".standing dd").ends_with("| 0 | 0") and tab.count(css(".tipped")) == 0
}

test "lowering its flag, Wren keeps a safe play for its next turn" {
  tab = open_deal(:lantern, 2208)
  play(tab, "build 2/1/-2, hang 2/3/-1, build 1/1/+2, build 3/2/-1")
  expect text_of(tab, ".side-partner .load b") == "−12"
  play(tab, "hang 4/1/+1")
  builds = ["4/4/+2", "4/4/-1", "3/4/-2"].map(card => "built {card_label(card)}")
  expect (builds + ["hung {card_label("3/1/0")}"]).any(
    answer => text_of(tab, ".turn").contains(answer)
  )
  play(tab, "hang 3/3/+1")
  expect text_of(tab, ".turn b") == "Your last turn." and tab.count(css(".tipped")) == 0
}

test "the rules say that you may still win after a lowered flag" {
  tab = open_deal(:heron, 9)
  tab.click("Rules")
  expect tab.has_text(css(".rules"), "You may still win after a lowered flag.")
}

const lost_save = "Your saved game couldn't be read, so this is a new one, with no best stars."

test "a save that's cut off opens as a new game that says so, until your first play" {
  save = old_save(:frost, 21, to_the_last_turn)
  tab = open_save(save.first_bytes(save.size / 2))
  expect text_of(tab, ".masthead p") == "Millbrook · deal 1" and tab.is_visible(lost_save)
  play(tab, "build 4/4/+2")
  expect not tab.is_visible(lost_save)
  tab.reload()
  expect not tab.is_visible(lost_save) and text_of(tab, ".side-you .load b") == "16"
}

// The save has been cut short, or has had a piece cut out of it, which may leave it readable.
test "the page says that a save is lost just when it can't be read" (start: u16, length: u16) {
  set_time_limit(120s)
  whole = json.encode(Progress {
    ..written(:frost, 21, to_the_last_turn),
    best_stars: Map.of([Crossing.heron], crossing => (crossing, 2)),
  })

  from = start % whole.size
  save = "{whole[..from]}{whole[min(whole.size, from + length)..]}"
  expect open_save(save).is_visible(lost_save) == (json.try_decode<Progress>(save) is none)
}

test "a first visit and a whole save say nothing of a lost one, and an empty or unsound one does" {
  for save in [none, some(old_save(:frost, 21, to_the_last_turn))] {
    expect not open_save(save).is_visible(lost_save)
  }

  for save in ["", "null", `{"deal_number":0}`, `{"crossing":"styx"}`] {
    expect open_save(save).is_visible(lost_save)
  }
}

test "word of a lost save stays until a play or a new game, even of the same deal or with no room to save" {
  (tab, other) = (open_save("not JSON"), open_save("not JSON"))
  tab.reload()
  for target in [
    "Mute", "Flag 7", "Insist", card_label("4/4/+2"), "Rules", "Got it", "New game", "Cancel",
  ] {
    tab.click(target)
  }

  wait(1m)
  expect tab.is_visible(lost_save)
  step = each("play", "deal", "deal the same")
  is_full = each(false, true)
  tab.set_storage_full(is_full)
  if step == "play" {
    play(tab, "build 4/4/+2")
  } else {
    tab.click("New game")
    if step == "deal the same" { tab.type(css("#deal-number"), "1") }
    tab.click("Deal")
  }

  expect not tab.is_visible(lost_save)
  if is_full { return }
  tab.reload()
  expect not tab.is_visible(lost_save) and not other.is_visible(lost_save)
  expect step == "deal" or text_of(tab, ".masthead p") == "Millbrook · deal 1"
}
