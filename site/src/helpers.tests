import json
import test_tabs { BrowserTab, css, open_tab, wait }
import ./crossings { Crossing }
import ./game { Game }
import ./half { Play }
import ./partner { choose }
import ./progress { DealNumber, Progress }

// These are the cards that you start with in deal 1.
pub const long_climb = "length 4, weight 4, rise +2"
pub const light_drop = "length 2, weight 1, rise −2"
pub const short_drop = "length 1, weight 1, rise −1"
pub const gentle_climb = "length 3, weight 3, rise +1"

// Plays a card, and waits for Wren's answer.
pub fn play(tab: BrowserTab, card: Str, choice: Str) {
  tab.click(card)
  tab.click(choice)
  wait(1500ms)
}

pub fn text_of(tab: BrowserTab, selector: Str) -> Text { tab.texts(css(selector)).join(" | ") }

pub fn setting(tab: BrowserTab) -> Text { text_of(tab, ".setting:has(:checked) .words") }

// Your load, and then your list of flags.
pub fn your_figures(tab: BrowserTab) -> Text { text_of(tab, ".side-you :is(.load, .flags) b") }

pub fn insist_on(tab: BrowserTab, height: Int) {
  tab.click("Flag {height}")
  tab.click("Insist")
}

// A card's label, from its figures as in "4/3/-2".
pub fn card_label(figures: Str) -> Text {
  [length, weight, rise] = figures.split('/').list() else panic("that's no card")
  "length {length}, weight {weight}, rise {rise.replace("-", "−")}"
}

// Makes your plays, as in "hang 2/3/-1 6!, build 2/1/-2 4, build 2/2/0". A number after a card is
// your flag, and "!" insists on it. Without one, the flag follows the card.
pub fn play_in_turn(tab: BrowserTab, plays: Str) {
  for written_play in plays.split(',') {
    words = written_play.words().list()
    if words.get(2) is some(flag) {
      tab.click("Flag {flag.replace("!", "")}")
      if flag.ends_with("!") { tab.click("Insist") }
    } else {
      tab.click("Follow the card")
    }

    play(tab, card_label(words[1]), if words[0] == "build" { "Build it" } else { "Hang it" })
  }
}

pub fn picture_label(tab: BrowserTab) -> Text? { tab.attribute(css(".scene"), "aria-label") }

// This leaves a gap of 1 in deal 1, with you to play at height 7 and load 9, and Wren at height 6.
pub fn play_to_the_last_girder(tab: BrowserTab) {
  play(tab, long_climb, "Build it")
  play(tab, gentle_climb, "Hang it")
  play(tab, "length 3, weight 4, rise −2", "Hang it")
  play(tab, "length 3, weight 2, rise +2", "Build it")
}

// What Wren would play in your place. You can't lower your flag, so it follows the card instead.
pub fn stand_in(game: Game) -> Play {
  play = choose(game.seat(:you)) else panic("your hand is empty")
  if play.signal == :lower { Play { ..play, signal: :follow_card } } else { play }
}

// A game in which you make the plays that Wren would make in your place.
pub fn played_out(crossing: Crossing, deal_number: DealNumber, rounds: Int = 7) -> Progress {
  var progress = Progress { crossing, deal_number }
  for _ in 0..rounds {
    progress.add_your_play(stand_in(progress.game()))
    progress.add_partners_play()
  }

  progress
}

// The save that the first release wrote for these plays, yours first, as in "build 4/4/+2, hang
// 3/1/0". A card is written as length/weight/rise.
pub fn old_save(crossing: Crossing, deal_number: DealNumber, plays: Str) -> Text {
  var objects = List<Text>()
  for play in plays.split(',') {
    [use, card] = play.words().list() else panic("that's no play")
    [length, weight, rise] = card.replace("+", "").split('/').list().map(figure => Text(figure))
      else panic("that's no card")
    objects.push(
      "\{\"card\":\{\"length\":{length},\"weight\":{weight},\"rise\":{rise}},\"use\":\"{use}\"}"
    )
  }

  "\{\"crossing\":\"{crossing.name}\",\"deal_number\":{deal_number},\"plays\":[{objects.join(",")}]}"
}

// Unlike `played_out`, a game that's written out stays the same when Wren is retuned.
pub fn written(crossing: Crossing, deal_number: DealNumber, plays: Str) -> Progress {
  progress = json.decode<Progress>(old_save(crossing, deal_number, plays))
  expect progress.game().turns_taken() == progress.plays.size
  progress
}

// These are the plays of Millbrook's deal 1, up to a gap of 1.
pub const to_a_gap_of_one = "build 4/4/+2, build 3/1/0, hang 3/3/+1, build 1/2/+1, "
  + "hang 3/4/-2, hang 2/2/0, build 3/2/+2, hang 1/3/0"

// These are the plays of Frost Narrows' deal 21, up to your last turn, and then to the end.
pub const to_the_last_turn = "hang 2/3/+2, hang 2/3/-1, build 2/2/0, build 1/3/0, build 1/2/-2, "
  + "build 2/1/-2, hang 3/1/0, hang 1/1/+2, hang 3/2/+2, hang 3/4/-2, build 4/2/0, hang 1/1/-1"

pub const to_a_daring_leap = to_the_last_turn + ", hang 2/4/+1, build 4/4/+2"

pub fn open_saved(progress: Progress) -> BrowserTab {
  tab = open_tab("/")
  tab.store(:local, "progress", json.encode(progress))
  tab
}

pub fn open_deal(crossing: Crossing, deal_number: DealNumber) -> BrowserTab {
  open_saved(Progress { crossing, deal_number })
}
