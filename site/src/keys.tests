import test_tabs { open_tab, wait }
import ./helpers { text_of }

with test_tabs

test "a game can be played from the keyboard, and a repeated key plays only once" {
  tab = open_tab("/")
  for key in ["b", "1", "b", "b", "2", "h"] { tab.press(key) }
  wait(2s)
  expect text_of(tab, ".side-you .sum") == "4×4 = 16"
  for key in ["3", "h"] { tab.press(key) }
  expect text_of(tab, ".side-you .sum") == "4×4 − 3×3 = 7"
}

test "a key can't build a girder that doesn't fit, or tip your tower without asking" {
  tab = open_tab("/")
  for key in ["2", "b"] { tab.press(key) }
  wait(2s)
  for key in ["2", "b", "1", "b"] { tab.press(key) }
  expect tab.is_visible("This will tip your tower")
  tab.press("escape")
  expect text_of(tab, ".side-you .sum") == "1×2 = 2"
}

test "the keys do nothing while the rules are open" {
  tab = open_tab("/")
  tab.click(each("Rules", "How to play"))
  expect tab.is_visible("Every play is a hint")
  for key in ["1", "b"] { tab.press(key) }
  tab.click("Got it")
  expect tab.is_visible("Two builders, and no talking")
  tab.press("1")
  expect not tab.is_visible("Two builders, and no talking")
}
