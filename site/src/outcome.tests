import test_tabs { css, open_tab, wait }
import ./helpers {
  card_label, open_deal, pick, play, play_to_the_last_girder, text_of, to_a_daring_leap,
  to_a_gap_of_one,
}

with test_tabs

test "a level join earns three stars, and leads on to the next crossing" {
  tab = open_tab("/")
  play_to_the_last_girder(tab)
  expect not tab.is_visible("Now Wren can talk")
  play(tab, "build 1/1/-1")
  expect text_of(tab, "#verdict, #reason")
    == "Seamless! | You met at height 6, with no gap and no step."
  expect tab.count(css(".earned")) == 3 and tab.is_visible("Now Wren can talk")
  expect tab.count(css(".debrief li")) == 4

  tab.click("On to Heron Reach")
  expect text_of(tab, ".standing dd") == "14 | 3 | 12 | 7"
}

test "Wren closes the last crossing just at its limit, and there's none to go on to" {
  tab = open_deal(:lantern, 53)
  play(tab, "build 3/2/+2, hang 3/3/+1, build 4/2/0, hang 3/2/-1")
  expect text_of(tab, ".side-partner :is(.load, .flags)")
    == "Load 15, limit ±15 | Flags: 5, 5, 5, 5"
  expect text_of(tab, "#reason") == "You met at height 5, with no gap and no step."
  expect text_of(tab, ".verdict button") == "New deal | Same deal again"
  expect text_of(tab, ".debrief li:first-child b")
    == "I flagged 5, and meant to hang length 4, weight 4, rise −1, "
      + "then build length 2, weight 2, rise 0, then build length 4, weight 1, rise +1."
}

test "the verdict's buttons wait half a second, so that a double click starts no new game" {
  tab = open_deal(:millbrook, 1, to_a_gap_of_one)
  play(tab, "build 1/1/-1", then_wait: 400ms)
  expect tab.count(css(".verdict button")) == 3 and tab.count(css(".verdict [inert] button")) == 3
  wait(200ms)
  tab.click("Same deal again")
  expect text_of(tab, ".standing dd") == "12 | 2 | 12 | 7"
}

test "a tower can tip backward, and the same deal can be tried again" {
  tab = open_tab("/")
  play(tab, "hang 4/4/+2, hang 3/3/+1")
  tab.click("Let it fall")
  expect text_of(tab, "#verdict, #reason")
    == "Your tower tipped | Its load came to −25, past its limit of ±20."
  expect text_of(tab, ".side-you .falls-left .weight") == "4 | 3"
  expect tab.count(css(".side-you .falls-left .mast")) == 1 and tab.count(css(".earned")) == 0
  expect not tab.is_visible("On to Heron Reach")

  tab.click("Same deal again")
  expect tab.is_visible(card_label("4/4/+2")) and text_of(tab, ".standing dd") == "12 | 2 | 12 | 7"
}

test "a step of 1 earns two stars, and Wren says what it meant by each flag" {
  tab = open_tab("/")
  play_to_the_last_girder(tab)
  play(tab, "hang 3/2/-1")
  pick(tab, "1/2/-2")
  expect text_of(tab, "#outlook-build")
    == "Join the bridge, with a step of 1, and flag 5. Load 3 + 2×8 = 19"
  tab.click("Build it")
  expect text_of(tab, "#verdict, #reason") == "A small bump | You closed the gap, with a step of 1."
  expect tab.count(css(".earned")) == 2
  expect tab.count(css(".revealed-card")) == 4
  expect tab.attribute(css(".revealed-card:last-child"), "aria-label")
    == "length 4, weight 4, rise −1"
  expect text_of(tab, ".debrief li:first-child")
    == "I built length 3, weight 1, rise 0. I flagged 5, and meant to stay put."
  expect text_of(tab, ".debrief li:last-child")
    == "I hung length 1, weight 1, rise +2. I flagged 6, and meant to stay put."
}

test "a step of 2 earns one star" {
  tab = open_deal(:millbrook, 177)
  play(tab, "build 1/1/+2, build 4/1/+1, build 3/1/0")
  expect text_of(tab, "#verdict, #reason")
    == "A daring leap | You closed the gap, with a step of 2."
  expect tab.count(css(".earned")) == 1
}

test "the verdict names Wren when its girder closes the gap with a step" {
  plays = "build 4/4/+2, build 2/3/+2, hang 3/2/+2, build 3/2/-1, build 1/2/+1, hang 3/4/-2, "
    + "hang 1/3/0, hang 4/4/-1, hang 2/2/0, build 2/4/+1"
  tab = open_deal(:millbrook, 1341, plays)
  expect text_of(tab, "#verdict, #reason")
    == "A small bump | Wren closed the gap, with a step of 1."
}

test "when the turns run out, the join is graded as it stands" {
  tab = open_deal(:frost, 21, to_a_daring_leap)
  expect text_of(tab, "#verdict, #reason")
    == "A daring leap | The turns ran out with a gap of 1 and a step of 0."
  expect text_of(tab, ".standing dd") == "1 | 0 | 0 | 0"
}

test "a gap of 1 with a step of 2 earns no star" {
  tab = open_deal(:lantern, 14)
  play(tab, "build 3/3/+1, build 1/1/-1, hang 4/4/+2, build 3/2/+2")
  play(tab, "hang 1/1/+2, hang 1/3/0, hang 4/4/-1")
  expect text_of(tab, ".side-partner .flags b") == "5, 6, 5, 7, lowered, lowered, lowered"
  expect text_of(tab, "#verdict, #reason")
    == "No crossing today | The turns ran out with a gap of 1 and a step of 2."
  expect tab.count(css(".earned")) == 0
}

test "Wren's tower tips by the same rule as yours" {
  tab = open_deal(:millbrook, 1, "hang 1/1/-1, build 4/3/-2, hang 2/1/-2, build 2/2/0")
  expect text_of(tab, "#verdict") == "Wren's tower tipped"
  expect text_of(tab, ".side-partner .sum") == "3×4 + 2×6 = 24"
  expect tab.count(css(".side-partner .falls-left .mast")) == 1
}

// Wren seldom tips. This game was found by trying every way to play the first few deals.
test "Wren plays on when it has no safe play, and the verdict gives Wren's own limit" {
  plays = "build 1/3/0, build 1/1/+2, build 4/1/+1, build 3/3/+1, hang 4/4/+2, hang 4/4/-1, "
    + "build 2/1/-2, build 1/1/-1, hang 3/1/0, hang 4/2/0, hang 2/3/-1, hang 4/3/-2, build 2/2/0"
  tab = open_deal(:frost, 4, plays)
  expect text_of(tab, ".side-partner .load") == "Load −18, limit ±22"
  expect tab.count(css(".tipped")) == 0
  wait(2s)
  expect text_of(tab, "#verdict") == "Wren's tower tipped"
  expect text_of(tab, "#reason")
    == "Its load came to −30, past its limit of ±22. Wren had no safe play left."
  expect text_of(tab, ".tipped .load") == "Load −30, limit ±22"
  expect tab.count(css(".side-partner .falls-right .mast")) == 1
  expect text_of(tab, ".debrief li:last-child b") == "I lowered my flag, as I had no plan."
}
