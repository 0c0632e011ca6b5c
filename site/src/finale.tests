import test_tabs { BrowserTab, css, wait }
import ./helpers { open_saved, played_out }

with test_tabs

fn where_the_van_stops(tab: BrowserTab) -> Text {
  tab.set_frame_rate(10)
  wait(6s)
  tab.attribute(css(".van"), "transform") else ""
}

// At Frost Narrows your bank is at y = 196 and Wren's at y = 252.
const at_home = "translate(88.0 196.0) rotate(0)"
const across = "translate(1161.0 252.0) rotate(0)"

test "the van crosses a seamless bridge under fireworks, and goes back for the next game" {
  tab = open_saved(played_out(:frost, 1))
  expect where_the_van_stops(tab) == across and tab.count(css(".burst")) == 5
  tab.click("New deal")
  expect where_the_van_stops(tab) == at_home and tab.count(css(".burst")) == 0
}

test "the van leaps a gap of 1, without fireworks" {
  tab = open_saved(played_out(:frost, 21))
  expect where_the_van_stops(tab) == across and tab.count(css(".burst")) == 0
}

test "the van pulls up at a step of 5" {
  tab = open_saved(played_out(:frost, 24))
  expect tab.is_visible("No crossing today")
  stop = where_the_van_stops(tab)
  expect stop != across and stop != at_home
}

test "the van stays home when a tower falls into the river" {
  tab = open_saved(played_out(:frost, 43))
  expect where_the_van_stops(tab) == at_home and tab.count(css(".splash")) == 1
}
