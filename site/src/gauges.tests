import test_tabs { open_tab }
import ./cards { card_of }
import ./helpers { build, play, text_of }

test "the gauges show each tower's sum, and how the game stands" with test_tabs {
  tab = open_tab("/")
  expect text_of(tab, ".standing dd") == "12 | 2 | 12 | 7"
  play(tab, "build 4/4/+2, hang 3/3/+1")
  expect text_of(tab, ".standing dd") == "4 | 1 | 8 | 5"
  expect text_of(tab, ".sum") == "4×4 − 3×3 = 7 | 1×3 + 2×4 = 11"
  expect text_of(tab, ".load") == "Load 7, limit ±20 | Load 11, limit ±20"
}

test "a counterweight alone makes the load negative, and uses up a turn" with test_tabs {
  tab = open_tab("/")
  play(tab, "hang 4/4/+2", then_wait: 0s)
  expect text_of(tab, ".side-you .sum") == "− 4×4 = −16"
  expect text_of(tab, ".standing dd") == "12 | 2 | 11 | 6"
}

test "a needle moves toward the river, and touches the red at the limit" {
  var half = Half(5, 9)
  half.add(build(card_of(3, 1)))
  expect (needle_percent(:you, half), needle_percent(:partner, half)) == (90, 10)
}
