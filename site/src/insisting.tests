// The Insist switch. Wren's answers are in going_along.tests.
import test_tabs { open_blank_tab, open_tab, wait }
import ./helpers { card_label, choose_flag, open_deal, pick, play, setting, text_of, your_figures }

with test_tabs

test "insisting goes with one play, and the setting stays, also after a reload" {
  tab = open_deal(:frost, 2)
  choose_flag(tab, :insist(5))
  pick(tab, "1/1/-1")
  expect text_of(tab, "#outlook-build")
    == "End at height 5, with a gap of 14, and insist on 5. Load 0 + 1×1 = 1"
  expect text_of(tab, "#outlook-hang") == "Stay at height 6, and insist on 5. Load 0 − 1×1 = −1"
  play(tab, "hang 1/1/-1")
  if each(false, true) { tab.reload() }
  expect your_figures(tab) == "−1 | 5!" and text_of(tab, ".half.side-you .flag") == "5"
  expect setting(tab) == "5" and not tab.is_checked("Insist")
  expect text_of(tab, ".side-partner .flags b") == "5"
  expect text_of(tab, ".turn").ends_with(", and flagged height 5. It went along with you.")

  is_insisting_again = each(false, true)
  if is_insisting_again { tab.click("Insist") }
  for key in ["1", "h"] { tab.press(key) }
  expect text_of(tab, ".side-you .flags b") == if is_insisting_again { "5!, 5!" } else { "5!, 5" }
  wait(2s)
  expect text_of(tab, ".turn").contains("along") == is_insisting_again
}

test "a switch that's turned on and off again leaves an ordinary flag" {
  tab = open_deal(:frost, 2)
  choose_flag(tab, :insist(5))
  tab.click("Insist")
  play(tab, "hang 1/1/-1")
  expect your_figures(tab) == "−1 | 5"
  expect text_of(tab, ".turn")
    == "Your turn. Wren built length 2, weight 1, rise −2, and flagged height 2."
}

test "the switch needs a height, outlasts a new one and a play that's taken back, and isn't saved" {
  tab = open_deal(:frost, 2)
  saved = tab.stored(:local, "progress")
  tab.press("i")
  expect tab.is_disabled("Insist") and not tab.is_checked("Insist")
  expect setting(tab) == "Follow the card"

  choose_flag(tab, :insist(5))
  tab.click("Flag 4")
  expect tab.is_checked("Insist") and setting(tab) == "4"
  pick(tab, "4/4/-1")
  expect text_of(tab, "#outlook-build")
    == "Your tower would tip! You'd insist on 4. Load 0 + 4×4 = 16"
  tab.click("Build it")
  tab.click("Think again")
  expect tab.is_checked("Insist")

  tab.click("Follow the card")
  expect not tab.is_checked("Insist")
  tab.click("Flag 4")
  expect not tab.is_checked("Insist")

  tab.click("Insist")
  expect tab.is_checked("Insist") and tab.stored(:local, "progress") == saved
  tab.reload()
  expect not tab.is_checked("Insist") and setting(tab) == "Follow the card"
}

test "whatever forgets a setting turns the switch off, even if the height was already flown" {
  (tab, other) = (open_tab("/"), open_tab("/"))

  // With no sound, this can run in the simulated browser.
  tab.click("Mute")
  play(tab, "hang 3/3/+1 7")
  tab.click("Insist")
  expect tab.is_checked("Insist") and not other.is_checked("Insist")
  match each("reload", "play there", "deal there", "deal here") {
    "reload" => tab.reload()
    "play there" => play(other, "hang 1/1/-1")
    "deal there" => for button in ["New game", "Deal"] { other.click(button) }
    else => for button in ["New game", "Deal"] { tab.click(button) }
  }

  expect not tab.is_checked("Insist") and not text_of(tab, ".side-you .flags b").contains("!")
}

test "the I key works the switch, once if it's held, and not while Wren thinks" {
  tab = open_tab("/")
  for key in ["f", "2", "i", "i"] { tab.press(key) }
  expect not tab.is_checked("Insist")
  tab.key_down("i")
  tab.key_repeat("i")
  tab.key_up("i")
  for key in ["4", "h", "i"] { tab.press(key) }
  expect your_figures(tab) == "−9 | 2!" and tab.is_disabled("Insist")
  wait(2s)
  expect not tab.is_checked("Insist") and not tab.is_disabled("Insist")
}

test "Tab and Space work the switch too, and the other keys still work from there" {
  tab = open_tab("/")
  tab.click("Flag 2")
  for key in ["tab", "space"] { tab.press(key) }
  expect tab.is_focused("Insist") and tab.is_checked("Insist")
  for key in ["f", "f", "f", "3", "i", "4", "h"] { tab.press(key) }
  expect your_figures(tab) == "−9 | 3!"
}

test "a finger works the switch" {
  tab = open_blank_tab()
  tab.add_touch_screen()
  tab.resize(360, 640)
  tab.visit("/")
  for target in [card_label("3/3/+1"), "Flag 9", "Insist", "Hang it"] { tab.tap(target) }
  expect your_figures(tab) == "−9 | 9!"
}
