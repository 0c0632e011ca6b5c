import json
import test_tabs { css, open_tab, wait }
import ./helpers { open_deal, open_save, play, played_out, text_of, to_a_daring_leap, written }

with test_tabs

test "you can choose a crossing and a deal" {
  tab = open_tab("/")
  tab.click("New game")
  expect text_of(tab, ".crossing:nth-child(4) small")
    == "15 wide, banks at 6 and 4, limits of 10 and 22"
  tab.click(css("input[value=frost]"))
  tab.type(css("#deal-number"), "77")
  tab.click("Deal")
  expect text_of(tab, ".masthead p") == "Frost Narrows · deal 77"
  expect text_of(tab, ".load") == "Load 0, limit ±10 | Load 0, limit ±22"
}

test "neither a deal that doesn't exist nor Cancel ends your game" {
  tab = open_tab("/")
  play(tab, "build 4/4/+2")
  tab.click("New game")
  tab.type(css("#deal-number"), each("0", "10000", "two"))
  tab.click("Deal")
  expect tab.is_visible("This will end the game that you're playing.")
  tab.click("Cancel")
  expect text_of(tab, ".standing dd") == "5 | 0 | 10 | 6"
}

test "starting again while Wren thinks leaves the first turn to you" {
  tab = open_tab("/")
  play(tab, "build 4/4/+2", then_wait: 0s)
  tab.click("New game")
  tab.click("Deal")
  wait(5s)
  expect text_of(tab, ".standing dd") == "12 | 2 | 12 | 7"
}

test "wherever there are stars, the earned ones differ from the rest in shape" {
  tab = open_deal(:frost, 21, to_a_daring_leap)
  expect text_of(tab, ".stars") == "★☆☆"
  tab.click("Rules")
  expect text_of(tab, "dialog .stars") == "★★★ | ★★☆ | ★☆☆ | ★☆☆"
  tab.click("Got it")
  tab.store(:local, "progress", `{"best_stars":[["millbrook",3],["heron",2],["frost",1]]}`)
  tab.click("New game")
  expect text_of(tab, "dialog .stars") == "★★★ | ★★☆ | ☆☆☆ | ★☆☆ | ☆☆☆"
}

test "pressing Enter twice on New game doesn't end your game" {
  tab = open_save(json.encode(played_out(written(:millbrook, 1), rounds: 3)))
  tab.press_in("New game", "enter")
  tab.press("enter")
  expect text_of(tab, ".masthead p") == "Millbrook · deal 1"
  expect tab.is_visible("This will end the game that you're playing.")
}

test "the warning that your game will end is in sight as the dialog opens, in a short window too" {
  (width, height) = each((1024, 500), (740, 360), (340, 640))
  tab = open_save(json.encode(played_out(written(:millbrook, 1), rounds: 3)))
  tab.resize(width, height)
  tab.click("New game")
  wait(1s)
  (frame, warning) = (tab.bounding_box(css("dialog")), tab.bounding_box(css("dialog .warning")))
  expect frame.y <= warning.y and warning.y + warning.height <= frame.y + frame.height
}

test "a crossing can be chosen and dealt from the keyboard" {
  tab = open_save(json.encode(played_out(written(:ember, 1), rounds: 1)))
  tab.press_in("New game", "enter")
  for key in ["tab", "down", "enter"] { tab.press(key) }
  expect text_of(tab, ".masthead p").starts_with("Frost Narrows")
}
