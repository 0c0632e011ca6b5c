import test_tabs { BrowserTab, css, open_tab }
import ./helpers {
  gentle_climb, light_drop, long_climb, play, play_to_the_last_girder, short_drop, text_of,
}

with test_tabs

// At Millbrook the towers stand at x = 267 and 933, with 55.6 to each unit of distance. Height 3 is
// at y = 280, and each height is 28 above the one before.
fn ends_of(tab: BrowserTab, girder: Str) -> Text {
  ["x1", "y1", "x2", "y2"].map(name => tab.attribute(css(girder), name) else "?").join(" ")
}

test "girders, counterweights and flags are drawn where they were played" {
  tab = open_tab("/")
  play(tab, long_climb, "Build it")
  expect ends_of(tab, ".half.side-you .deck") == "267 280 489 224"
  expect ends_of(tab, ".half.side-partner .deck") == "933 224 767 224"
  expect text_of(tab, ".measure") == "gap 5"

  // Wren answers this with length 1, weight 2 and rise +1.
  play(tab, gentle_climb, "Hang it")
  expect tab.attribute(css(".counterweight .weight"), "transform") == "translate(100 59)"
  expect text_of(tab, ".half .weight") == "4 | 3 | 1 | 2"
  expect text_of(tab, ".half .flag") == "6 | 6"
  expect tab.attribute(css(".side-you .flag"), "style")?.contains("267px 196px") == true
}

test "a card that's picked up is previewed until it's played" {
  tab = open_tab("/")
  tab.click(gentle_climb)
  expect ends_of(tab, ".preview .deck") == "267 280 433 252"
  expect text_of(tab, ".preview .flag") == "4"
  tab.click("Hang it")
  expect tab.count(css(".preview")) == 0 and text_of(tab, ".side-you .flag") == "4"
}

test "counterweights of one length hang one below another" {
  tab = open_tab("/")
  play(tab, gentle_climb, "Hang it")
  play(tab, "length 3, weight 2, rise +2", "Hang it")
  lower = css(".side-you .counterweight + .counterweight .weight")
  expect tab.attribute(lower, "transform") == "translate(100 82)"
}

test "each bank is drawn at its own height" {
  tab = open_tab("/")
  expect tab.count(css("[transform='translate(267 280) scale(1 1)'] .pier")) == 1
  expect tab.count(css("[transform='translate(933 224) scale(-1 1)'] .pier")) == 1
}

test "a girder that's longer than the gap is only previewed as a counterweight" {
  tab = open_tab("/")
  play_to_the_last_girder(tab)
  tab.click(short_drop)
  expect tab.count(css(".preview .span")) == 1
  tab.click(light_drop)
  expect tab.count(css(".preview .span")) == 0 and tab.count(css(".preview .counterweight")) == 1
}
