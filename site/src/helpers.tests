// What the tests share: a way to write plays, games to start from, and steps on the page.
import json
import test_tabs { BrowserTab, css, open_blank_tab, wait }
import ./cards { Card }
import ./crossings { Crossing }
import ./game { Game, Seat }
import ./half { Half, Play, Signal, Use }
import ./partner { choose }
import ./progress { DealNumber, Progress }

pub fn build(card: Card, signal: Signal = :follow_card) -> Play {
  Play { card, use: :build, signal }
}

pub fn hang(card: Card, signal: Signal = :follow_card) -> Play { Play { card, use: :hang, signal } }

// A card is written as length/weight/rise, as in "4/3/-2".
fn parse_card(figures: Str) -> Card {
  [length, weight, rise] =
    figures.split('/').list().filter_map(figure => figure.to_int()) else panic("that's no card")
  Card { length, weight, rise }
}

// Plays are written as in "hang 2/3/-1 6!, build 2/1/-2 4, build 2/2/0". A number after a card is
// its flag, and "!" insists on it.
pub fn parse_plays(plays: Str) -> List<Play> {
  if plays.is_empty() { [] } else { plays.split(',').list().map(parse_play) }
}

fn parse_play(text: Str) -> Play {
  words = text.words().list()
  use = Use.from_name(words[0]) else panic("that's no play")
  card = parse_card(words[1])
  flag = words.get(2) else return Play { card, use }
  height = flag.replace("!", "").to_int() else panic("that's no flag")
  Play { card, use, signal: if flag.ends_with("!") { :insist(height) } else { :fly(height) } }
}

// A game with these plays, yours first. Unlike `played_out`, it stays the same when Wren is
// retuned.
pub fn written(crossing: Crossing, deal_number: DealNumber, plays: Str = "") -> Progress {
  progress = Progress { crossing, deal_number, plays: parse_plays(plays) }
  expect progress.game().turns_taken() == progress.plays.size
  progress
}

// The save that the first release wrote for these plays. It had no flags.
pub fn old_save(crossing: Crossing, deal_number: DealNumber, plays: Str) -> Text {
  objects = parse_plays(plays).map(play => {
    Card { length, weight, rise } = play.card
    card = "\{\"length\":{length},\"weight\":{weight},\"rise\":{rise}}"
    "\{\"card\":{card},\"use\":\"{play.use.name}\"}"
  })

  "\{\"crossing\":\"{crossing.name}\",\"deal_number\":{deal_number},\"plays\":[{objects.join(",")}]}"
}

// These are the plays of Millbrook's deal 1, up to a gap of 1.
pub const to_a_gap_of_one = "build 4/4/+2, build 3/1/0, hang 3/3/+1, build 1/2/+1, "
  + "hang 3/4/-2, hang 2/2/0, build 3/2/+2, hang 1/3/0"

// These are the plays of Frost Narrows' deal 21, up to your last turn, and then to the end.
pub const to_the_last_turn = "hang 2/3/+2, hang 2/3/-1, build 2/2/0, build 1/3/0, build 1/2/-2, "
  + "build 2/1/-2, hang 3/1/0, hang 1/1/+2, hang 3/2/+2, hang 3/4/-2, build 4/2/0, hang 1/1/-1"

pub const to_a_daring_leap = to_the_last_turn + ", hang 2/4/+1, build 4/4/+2"

// A seat from which both halves are at height 5, with three turns to go.
pub fn seat_with(hand: List<Card>, gap: Int, limit: Size = 20) -> Seat {
  Seat { hand, own: Half(5, limit), other: Half(5, 20), gap, turns_left: 5 }
}

// The recording of Wren's games picks from this list by position, so its order has to stay.
pub fn legal_plays(seat: Seat, signal: Signal = :follow_card) -> List<Play> {
  plays = seat.hand.flat_map(card => Use.all.map(use => Play { card, use, signal }))
  plays.filter(play => seat.allows(play))
}

pub fn plays_on(game: Game, play: Play) -> Bool {
  game.after(play) is some(next) and next.ending() is none
}

// The plays that leave the game going, for whoever's turn it is.
pub fn ways_to_play_on(game: Game, signal: Signal = :follow_card) -> List<Play> {
  side = game.to_play() else return []
  legal_plays(game.seat(side), signal).filter(play => plays_on(game, play))
}

// The whim picks one of your plays, which is a safe one if you have any.
pub fn on_a_whim(game: Game, whim: Int, signal: Signal) -> Play {
  seat = game.your_seat()
  legal = legal_plays(seat, signal)
  safe = legal.filter(play => not seat.own.would_tip(play))
  plays = if safe.is_empty() { legal } else { safe }
  plays[whim % plays.size]
}

// What Wren would play in your place. You can't lower your flag, so it follows the card instead.
pub fn stand_in(game: Game) -> Play {
  play = choose(game.seat(:you)) else panic("your hand is empty")
  if play.signal == :lower { Play { ..play, signal: :follow_card } } else { play }
}

// The game once you've made this play, and Wren has answered.
pub fn after_a_round(take progress: Progress, play: Play) -> Progress {
  progress.add_your_play(play)
  progress.add_partners_play()
  progress
}

// Plays on, to the end or for so many rounds, with the plays that Wren would make in your place.
pub fn played_out(take progress: Progress, rounds: Int = 7) -> Progress {
  progress.add_partners_play()
  for _ in 0..rounds {
    progress = after_a_round(progress, stand_in(progress.game()))
  }

  progress
}

// Opens the page in a browser that has this text saved, or nothing.
pub fn open_save(save: Str?) -> BrowserTab {
  tab = open_blank_tab()
  tab.store(:local, "progress", save)
  tab.visit("/")
  tab
}

// Opens a deal, as it stands after these plays by both builders.
pub fn open_deal(crossing: Crossing, deal_number: DealNumber, plays: Str = "") -> BrowserTab {
  open_save(json.encode(written(crossing, deal_number, plays)))
}

// This is spelled out apart from words.stet, so that each click checks a label.
fn label_of(card: Card) -> Text {
  sign = if card.rise > 0 { "+" } else if card.rise < 0 { "−" } else { "" }
  "length {card.length}, weight {card.weight}, rise {sign}{card.rise.abs()}"
}

pub fn card_label(figures: Str) -> Text { label_of(parse_card(figures)) }

pub fn pick(tab: BrowserTab, figures: Str) { tab.click(card_label(figures)) }

pub fn choose_flag(tab: BrowserTab, signal: Signal) {
  match signal {
    :follow_card => tab.click("Follow the card")
    :fly(height) | :insist(height) => tab.click("Flag {height}")
    :lower => panic("only Wren can lower its flag")
  }

  if signal is :insist(_) { tab.click("Insist") }
}

// Makes one play. If it has no flag of its own, your setting is left as it is.
pub fn make_play(tab: BrowserTab, play: Play) {
  if play.signal != :follow_card { choose_flag(tab, play.signal) }
  tab.click(label_of(play.card))
  tab.click(if play.use == :build { "Build it" } else { "Hang it" })
}

// Makes your plays, and waits for Wren's answer to each. The page opens on Millbrook's deal 1, in
// which you hold 4/4/+2, 2/1/-2, 1/1/-1 and 3/3/+1.
pub fn play(tab: BrowserTab, plays: Str, then_wait: Duration = 1500ms) {
  for next in parse_plays(plays) {
    make_play(tab, next)
    wait(then_wait)
  }
}

// This leaves a gap of 1 in deal 1, with you to play at height 7 and load 9, and Wren at height 6.
pub fn play_to_the_last_girder(tab: BrowserTab) {
  play(tab, "build 4/4/+2, hang 3/3/+1, hang 3/4/-2, build 3/2/+2")
}

pub fn text_of(tab: BrowserTab, selector: Str) -> Text { tab.texts(css(selector)).join(" | ") }

pub fn setting(tab: BrowserTab) -> Text { text_of(tab, ".setting:has(:checked) .words") }

// The heights that are marked as within your reach.
pub fn marked(tab: BrowserTab) -> Text { text_of(tab, ".setting:has(.reach-mark) .words") }

// Your load, and then your list of flags.
pub fn your_figures(tab: BrowserTab) -> Text { text_of(tab, ".side-you :is(.load, .flags) b") }

pub fn picture_label(tab: BrowserTab) -> Text? { tab.attribute(css(".scene"), "aria-label") }

pub fn your_height(tab: BrowserTab, height: Int) -> Bool {
  picture_label(tab)?.contains("at height {height}. Wren's") == true
}

// This is the picture's label in deal 1 once you've built 4/4/+2, and Wren has answered.
pub const one_girder_each = "Your half reaches 4 at height 5. Wren's reaches 3 at height 5."

// The bridge, and all that you play with, can be seen without scrolling.
pub fn expect_in_sight(tab: BrowserTab, width: F64, height: F64) {
  for part in [".scene", ".hand", ".flag-setting", ".choices"] {
    box = tab.bounding_box(css(part))
    expect 0.0 <= box.y and box.y + box.height <= height
    expect 0.0 <= box.x and box.x + box.width <= width and box.height > 40.0
  }

  for part in [".insist", ".standing"] {
    box = tab.bounding_box(css(part))
    expect 0.0 <= box.y and box.y + box.height <= height and box.height >= 24.0
    expect 0.0 <= box.x and box.x + box.width <= width and box.width >= 24.0
  }
}
