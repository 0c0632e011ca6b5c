import test_tabs { css, open_blank_tab, open_tab, wait }
import ./helpers {
  card_label, marked, open_deal, pick, play, setting, text_of, your_figures, your_height,
}

with test_tabs

test "the heights within reach are marked, and a flag that's left alone follows the card" {
  tab = open_tab("/")
  expect marked(tab) == "1 | 2 | 3 | 4 | 5" and setting(tab) == "Follow the card"
  expect tab.attribute("Flag 5", "aria-describedby") == "in-reach"
  expect tab.attribute("Flag 6", "aria-describedby") is none
  play(tab, "hang 3/3/+1")
  expect your_figures(tab) == "−9 | 4" and your_height(tab, 3)
  expect ["3", "4", "5", "6"].has(text_of(tab, ".side-partner .flags b"))
}

test "a setting goes with each play until it's changed, and outlasts a reload once it's played" {
  tab = open_tab("/")
  tab.click("Flag 7")
  pick(tab, "3/3/+1")
  expect text_of(tab, "#outlook-build")
    == "End at height 4, with a gap of 9, and flag 7. Load 0 + 3×3 = 9"
  expect text_of(tab, "#outlook-hang") == "Stay at height 3, and flag 7. Load 0 − 3×3 = −9"
  expect text_of(tab, ".preview .flag") == "7" and tab.count(css(".half .flag")) == 0
  play(tab, "hang 3/3/+1")
  expect your_figures(tab) == "−9 | 7" and your_height(tab, 3)
  expect text_of(tab, ".half.side-you .flag") == "7"

  tab.reload()
  expect setting(tab) == "7"
  play(tab, "build 1/1/-1")
  expect your_figures(tab) == "−8 | 7, 7" and your_height(tab, 2)

  tab.click("Follow the card")
  play(tab, "hang 2/1/-2")
  expect your_figures(tab) == "−10 | 7, 7, 1"
  tab.reload()
  expect setting(tab) == "Follow the card"
}

test "a new game follows the card, however the flag was left, and whichever tab deals it" {
  (tab, other) = (open_tab("/"), open_tab("/"))
  tab.click("Flag 7")
  if each(false, true) { play(tab, "hang 3/3/+1") }
  dealer = if each(false, true) { tab } else { other }
  dealer.click("New game")
  dealer.click("Deal")
  expect setting(tab) == "Follow the card" and your_figures(tab) == "0 | none yet"
}

test "a play that's taken back keeps the setting, which isn't saved, and a reload forgets it" {
  tab = open_deal(:frost, 2)
  saved = tab.stored(:local, "progress")
  expect marked(tab) == "4 | 5 | 6 | 7 | 8"
  tab.click("Flag 8")
  pick(tab, "4/4/-1")
  expect text_of(tab, "#outlook-build") == "Your tower would tip! You'd flag 8. Load 0 + 4×4 = 16"
  tab.click("Build it")
  tab.click("Think again")
  expect your_figures(tab) == "0 | none yet" and setting(tab) == "8"
  expect tab.stored(:local, "progress") == saved
  tab.reload()
  expect setting(tab) == "Follow the card"
}

test "a reload goes back to the setting of your last play" {
  tab = open_tab("/")
  play(tab, "hang 3/3/+1 7")
  tab.click(each("Flag 2", "Follow the card"))
  expect setting(tab) != "7" and text_of(tab, ".half.side-you .flag") == "7"
  tab.reload()
  expect setting(tab) == "7"
}

test "two tabs keep their own settings until one of them plays" {
  (first, second) = (open_tab("/"), open_tab("/"))
  first.click("Flag 2")
  second.click("Flag 8")
  expect (setting(first), setting(second)) == ("2", "8")
  play(second, "hang 3/3/+1")
  expect setting(first) == "8" and your_figures(first) == "−9 | 8"
}

test "the keys set the flag without picking a card, and not while Wren thinks" {
  tab = open_tab("/")
  for key in ["4", "f", "2"] { tab.press(key) }
  expect setting(tab) == "2" and tab.attribute(card_label("3/3/+1"), "aria-pressed") == "true"
  for key in ["h", "f", "9"] { tab.press(key) }
  expect your_figures(tab) == "−9 | 2" and setting(tab) == "2" and tab.is_disabled("Flag 9")
  wait(2s)
  for key in ["f", "f"] { tab.press(key) }
  expect setting(tab) == "Follow the card"
}

test "Tab and the arrows set the flag too, and the other keys still work from there" {
  tab = open_tab("/")
  tab.focus(card_label("3/3/+1"))
  for key in ["enter", "tab", "right", "right", "right", "left", "h"] { tab.press(key) }
  expect your_figures(tab) == "−9 | 2"
}

test "a finger sets the flag" {
  tab = open_blank_tab()
  tab.add_touch_screen()
  tab.resize(360, 640)
  tab.visit("/")
  for target in [card_label("3/3/+1"), "Flag 9", "Hang it"] { tab.tap(target) }
  expect your_figures(tab) == "−9 | 9"
}
