import json
import test_tabs { BrowserTab, css, wait }
import ./helpers { open_deal, open_save, played_out, to_a_daring_leap, written }

with test_tabs

fn where_the_van_stops(tab: BrowserTab) -> Text {
  tab.set_frame_rate(10)
  wait(6s)
  tab.attribute(css(".van"), "transform") else ""
}

// At Frost Narrows your bank is at y = 196 and Wren's at y = 252.
const at_home = "translate(88.0 196.0) rotate(0)"
const across = "translate(1161.0 252.0) rotate(0)"

test "the van crosses a seamless bridge under fireworks, and goes back for the next game" {
  tab = open_save(json.encode(played_out(written(:frost, 1))))
  expect where_the_van_stops(tab) == across and tab.count(css(".burst")) == 5
  tab.click("New deal")
  expect where_the_van_stops(tab) == at_home and tab.count(css(".burst")) == 0
}

test "the van leaps a gap of 1, without fireworks" {
  tab = open_deal(:frost, 21, to_a_daring_leap)
  expect where_the_van_stops(tab) == across and tab.count(css(".burst")) == 0
}

test "the van pulls up at a step of 5" {
  plays = "build 2/3/-1, hang 3/3/+1, hang 2/2/0, build 1/2/+1, hang 2/3/+2, hang 3/2/+2, "
    + "build 1/1/+2, hang 1/3/0, hang 4/1/+1, build 4/3/-2, build 1/1/-1, hang 1/2/-2, "
    + "build 3/1/0, build 2/1/-2"
  tab = open_deal(:frost, 24, plays)
  expect tab.is_visible("No crossing today")
  stop = where_the_van_stops(tab)
  expect stop != across and stop != at_home
}

test "the van stays home when a tower falls into the river" {
  plays = "hang 2/3/-1, build 1/2/+1, build 3/2/-1, build 1/2/-2, build 3/1/0, build 3/2/+2, "
    + "hang 2/2/0, hang 4/1/+1, hang 1/3/0, hang 4/4/-1, hang 4/2/0, hang 2/1/-2, build 2/4/+1"
  tab = open_deal(:frost, 43, plays)
  expect where_the_van_stops(tab) == at_home and tab.count(css(".splash")) == 1
}
