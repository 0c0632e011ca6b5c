import json
import test_tabs { css, open_tab, wait }
import ./helpers { open_save, pick, text_of, written }
import ./progress { Progress }

with test_tabs

test "a game can be played from the keyboard, and a repeated key plays only once" {
  tab = open_tab("/")
  for key in ["b", "1", "b", "b", "2", "h"] { tab.press(key) }
  wait(2s)
  expect text_of(tab, ".side-you .sum") == "4×4 = 16"
  for key in ["3", "h"] { tab.press(key) }
  expect text_of(tab, ".side-you .sum") == "4×4 − 3×3 = 7"
}

test "a key can't build a girder that doesn't fit, or tip your tower without asking" {
  tab = open_tab("/")
  for key in ["2", "b"] { tab.press(key) }
  wait(2s)
  for key in ["2", "b", "1", "b"] { tab.press(key) }
  expect tab.is_visible("This will tip your tower")
  tab.press("escape")
  expect text_of(tab, ".side-you .sum") == "1×2 = 2"
}

test "the keys do nothing while the rules are open" {
  tab = open_tab("/")
  tab.click(each("Rules", "How to play"))
  expect tab.is_visible("Every play is a hint") and tab.is_visible("Wren never bluffs")
  expect tab.is_visible("You can insist") and tab.is_visible("Turn Insist on or off")
  for key in ["1", "b", "f", "7"] { tab.press(key) }
  tab.click("Got it")
  expect tab.is_checked("Follow the card")
  expect tab.is_visible("Two builders, and no talking")
  tab.press("1")
  expect not tab.is_visible("Two builders, and no talking")
}

// The game is under way, and the card that's picked up would tip your tower if it were built.
test "no button loses your game or tips your tower when its key lands more than once" {
  set_time_limit(120s)
  before = written(:frost, 4, "build 4/1/+1, build 1/1/+2")
  tab = open_save(json.encode(before))

  // With no sound, this can run in the simulated browser.
  tab.click("Mute")
  pick(tab, "3/1/0")
  expect tab.count(css(".choice.tips")) == 1

  key = each("enter", "space")
  button = each(0..tab.count(css("button, input:checked")))
  tab.focus("New game")
  for _ in 0..button { tab.press("tab") }
  expect tab.count(css("button:focus, input:focus")) == 1

  for _ in 0..3 {
    tab.press(key)
    now = json.decode<Progress>(tab.stored(:local, "progress") else panic("nothing is saved"))
    expect (now.crossing, now.deal_number) == (before.crossing, before.deal_number)
    expect now.plays.size >= 2 and now.plays[..2] == before.plays
    expect now.game().ending() is none
  }
}
