import test_tabs { BrowserTab, css, open_tab, wait }
import ./helpers { open_deal, pick, play, play_to_the_last_girder, text_of, to_a_daring_leap }

with test_tabs

// At Millbrook the towers stand at x = 267 and 933, with 55.6 to each unit of distance. Height 3 is
// at y = 280, and each height is 28 above the one before.
fn ends_of(tab: BrowserTab, girder: Str) -> Text {
  ["x1", "y1", "x2", "y2"].map(name => tab.attribute(css(girder), name) else "?").join(" ")
}

test "girders, counterweights and flags are drawn where they were played" {
  tab = open_tab("/")
  play(tab, "build 4/4/+2")
  expect ends_of(tab, ".half.side-you .deck") == "267 280 489 224"
  expect ends_of(tab, ".half.side-partner .deck") == "933 224 767 224"
  expect text_of(tab, ".measure") == "gap 5"

  // Wren answers this with length 1, weight 2 and rise +1.
  play(tab, "hang 3/3/+1")
  expect tab.attribute(css(".counterweight .weight"), "transform") == "translate(100 59)"
  expect text_of(tab, ".half .weight") == "4 | 3 | 1 | 2"
  expect text_of(tab, ".half .flag") == "6 | 6"
  expect tab.attribute(css(".side-you .flag"), "style")?.contains("267px 196px") == true
}

test "a card that's picked up is previewed until it's played" {
  tab = open_tab("/")
  pick(tab, "3/3/+1")
  expect ends_of(tab, ".preview .deck") == "267 280 433 252"
  expect text_of(tab, ".preview .flag") == "4"
  tab.click("Hang it")
  expect tab.count(css(".preview")) == 0 and text_of(tab, ".side-you .flag") == "4"
}

test "counterweights of one length hang one below another" {
  tab = open_tab("/")
  play(tab, "hang 3/3/+1, hang 3/2/+2")
  lower = css(".side-you .counterweight + .counterweight .weight")
  expect tab.attribute(lower, "transform") == "translate(100 82)"
}

test "each bank is drawn at its own height" {
  tab = open_tab("/")
  expect tab.count(css("[transform='translate(267 280) scale(1 1)'] .pier")) == 1
  expect tab.count(css("[transform='translate(933 224) scale(-1 1)'] .pier")) == 1
}

test "a girder that's longer than the gap is only previewed as a counterweight" {
  tab = open_tab("/")
  play_to_the_last_girder(tab)
  pick(tab, "1/1/-1")
  expect tab.count(css(".preview .span")) == 1
  pick(tab, "2/1/-2")
  expect tab.count(css(".preview .span")) == 0 and tab.count(css(".preview .counterweight")) == 1
}

// Each builder begins with girders of length 1, and Frost Narrows is among the widest rivers.
test "on a phone, a girder's weight at distance 1 is clear of the tower and of the next weight" {
  plays = "build 1/3/0, build 1/1/+2, hang 4/1/+1, build 1/1/-1"
  tab = open_deal(:frost, 4, plays)
  tab.resize(360, 640)
  wait(1s)
  left_to_right = [
    ".side-you .mast",
    ".side-you .span .weight",
    ".side-partner .span + .span .weight",
    ".side-partner .span:first-child .weight",
    ".side-partner .mast",
  ]
  boxes = left_to_right.map(part => tab.bounding_box(css(part)))
  for i in 1..boxes.size { expect boxes[i - 1].x + boxes[i - 1].width <= boxes[i].x }
}

// At Frost Narrows your limit is 10. These plays come to loads of 10, 11, −10 and −11.
test "only a play that would tip your tower is previewed as dangerous, with a warning sign" {
  (deal_number, plays, card, part, tips) = each(
    (4, "build 4/1/+1, build 1/1/+2", "2/1/-2", ".span", false),
    (4, "build 4/1/+1, build 1/1/+2", "3/1/0", ".span", true),
    (10, "hang 1/2/-2, build 3/2/+2", "2/4/+1", ".counterweight", false),
    (13, "hang 1/3/0, build 1/2/+1", "2/4/+1", ".counterweight", true),
  )
  tab = open_deal(:frost, deal_number, plays)
  pick(tab, card)
  expect tab.count(css(".dangerous {part} + .warning-sign")) == if tips { 1 } else { 0 }
  expect tab.count(css(".faint {part}")) == if tips { 0 } else { 1 }
  expect tab.count(css(".dangerous")) == if tips { 1 } else { 0 }
}

// A test can't read a color off the picture, so this goes by the order in which it's painted.
test "a flag's line passes behind the weights of both halves, until the game is over" {
  plays = "hang 3/2/-1, hang 2/3/+2, build 4/4/+2, build 1/3/0, hang 3/4/-2, hang 2/1/-2, "
    + "build 4/2/0, build 4/4/-1"
  tab = open_deal(:lantern, 7, plays)
  wait(1s)
  number = tab.bounding_box(css(".side-partner .span .weight text", text: "3"))
  line = tab.bounding_box(css(".sightline.side-partner"))
  expect number.y < line.y < number.y + number.height and line.x < number.x < line.x + line.width
  expect tab.count(css(".sightline")) == 2 and tab.count(css(".scene .weight")) == 8
  expect tab.count(css(".sightline.side-you ~ .sightline.side-partner ~ .half .weight")) == 8
  expect open_deal(:frost, 21, to_a_daring_leap).count(css(".sightline")) == 0
}
