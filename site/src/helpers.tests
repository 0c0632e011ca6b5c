import json
import test_tabs { BrowserTab, css, open_tab, wait }
import ./crossings { Crossing }
import ./partner { choose }
import ./progress { DealNumber, Progress }

// These are the cards that you start with in deal 1.
pub const long_climb = "length 4, weight 4, rise +2"
pub const light_drop = "length 2, weight 1, rise −2"
pub const short_drop = "length 1, weight 1, rise −1"
pub const gentle_climb = "length 3, weight 3, rise +1"

// Plays a card, and waits for Wren's answer.
pub fn play(tab: BrowserTab, card: Str, choice: Str) {
  tab.click(card)
  tab.click(choice)
  wait(1500ms)
}

pub fn text_of(tab: BrowserTab, selector: Str) -> Text { tab.texts(css(selector)).join(" | ") }

pub fn picture_label(tab: BrowserTab) -> Text? { tab.attribute(css(".scene"), "aria-label") }

// This leaves a gap of 1 in deal 1, with you to play at height 7 and load 9, and Wren at height 6.
pub fn play_to_the_last_girder(tab: BrowserTab) {
  play(tab, long_climb, "Build it")
  play(tab, gentle_climb, "Hang it")
  play(tab, "length 3, weight 4, rise −2", "Hang it")
  play(tab, "length 3, weight 2, rise +2", "Build it")
}

// A game in which you make the plays that Wren would make in your place.
pub fn played_out(crossing: Crossing, deal_number: DealNumber, rounds: Int = 7) -> Progress {
  var progress = Progress { crossing, deal_number }
  for _ in 0..rounds {
    progress.add_your_play(choose(progress.game().seat(:you)) else panic("your hand is empty"))
    progress.add_partners_play()
  }

  progress
}

pub fn open_saved(progress: Progress) -> BrowserTab {
  tab = open_tab("/")
  tab.store(:local, "progress", json.encode(progress))
  tab
}
