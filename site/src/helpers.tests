import test_tabs { BrowserTab, css, wait }

// These are the cards that you start with in deal 1.
pub const long_climb = "length 4, weight 4, rise +2"
pub const light_drop = "length 2, weight 1, rise −2"
pub const short_drop = "length 1, weight 1, rise −1"
pub const gentle_climb = "length 3, weight 3, rise +1"

// Plays a card, and waits for Wren's answer.
pub fn play(tab: BrowserTab, card: Str, choice: Str) {
  tab.click(card)
  tab.click(choice)
  wait(1500ms)
}

pub fn text_of(tab: BrowserTab, selector: Str) -> Text { tab.texts(css(selector)).join(" | ") }

pub fn picture_label(tab: BrowserTab) -> Text? { tab.attribute(css(".scene"), "aria-label") }
