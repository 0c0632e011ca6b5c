// Whether the weights' numbers, the flags and the warning sign can all be read off the picture.
import json
import random
import test_tabs { BoundingBox, BrowserTab, css }
import ./crossings { Crossing }
import ./frame { Frame, water_y }
import ./game { Side }
import ./helpers { open_deal, pick, play, text_of, ways_to_play_on }
import ./layout { flag_area, weight_area, weights_at }
import ./outlines { Area }
import ./progress { DealNumber, Progress }

with test_tabs

fn set_window(tab: BrowserTab) {
  (width, height) = each((360, 640), (1280, 720))
  tab.resize(width, height)

  // This puts everything in its place at once.
  tab.set_reduced_motion(true)
}

fn boxes(tab: BrowserTab, selector: Str) -> List<BoundingBox> {
  if tab.count(css(selector)) == 0 { [] } else { tab.bounding_boxes(css(selector)) }
}

// A line of text has room above and below its digits.
fn digits_in(line: BoundingBox) -> BoundingBox {
  BoundingBox { ..line, y: line.y + 0.2 * line.height, height: 0.6 * line.height }
}

// A test can't read a color off the picture, so this goes by what's painted later in the same
// place.
fn expect_uncovered(tab: BrowserTab, numbers: Str, covers: Str) {
  painted = boxes(tab, "{numbers}, {covers}")
  for number in boxes(tab, numbers) {
    at = painted.find_last_where(box => box == number) else panic("the number isn't drawn")
    expect painted[at + 1..].filter(box => box.overlaps(digits_in(number))) == []
  }
}

fn expect_all_readable(tab: BrowserTab) {
  expect_uncovered(
    tab,
    ".half .weight text",
    ".scene :is(path, rect, circle, line, polyline, text)",
  )
  expect_uncovered(tab, ".flag text", ".scene :is(.mast, .mark, .weight, .worker, .warning-sign)")
  weights = boxes(tab, ".half .weight")
  for marker in boxes(tab, ".cloth, .warning-sign") {
    expect weights.filter(weight => weight.overlaps(marker)) == []
  }
}

test "a flag at 9 and three counterweights on the first hook can all be read" {
  tab = open_deal(:frost, 2)
  set_window(tab)
  play(tab, "hang 1/1/-1 9, hang 1/1/+2 9, hang 1/3/0 9")
  expect text_of(tab, ".half.side-you .weight") == "1 | 1 | 3"
  expect text_of(tab, ".half.side-you .flag") == "9"
  expect_all_readable(tab)
}

test "a flag is furled on the mast for as long as counterweights are in its way" {
  tab = open_deal(:frost, 2)
  set_window(tab)
  for (next, is_furled) in [
    ("hang 1/1/-1 9", false),
    ("hang 1/1/+2 9", true),
    ("hang 1/3/0 9", true),
    ("build 1/2/+1 5", false),
  ] {
    play(tab, next)
    cloth = tab.bounding_box(css(".half.side-you .cloth"))
    mast = tab.bounding_box(css(".side-you .mast"))
    expect tab.count(css(".half.side-you .furled")) == if is_furled { 1 } else { 0 }
    expect (cloth.x + cloth.width < mast.x + mast.width / 2.0) == not is_furled
  }
}

test "the warning sign keeps clear of the weight of Wren's last girder" {
  tab = open_deal(:millbrook, 17)
  set_window(tab)
  play(tab, "build 1/1/+2, build 4/1/+1")
  pick(tab, "4/3/-2")
  expect tab.count(css(".warning-sign")) == 1
  expect text_of(tab, ".half.side-partner .span .weight").ends_with(" | 3")
  expect_all_readable(tab)
}

test "your builder doesn't cover the weight of a short, steep girder" {
  tab = open_deal(:lantern, 7)
  set_window(tab)
  play(tab, "hang 3/2/-1, build 4/4/+2, hang 3/4/-2, hang 4/2/0, build 1/2/-2")
  expect text_of(tab, ".half.side-you .span .weight") == "4 | 2"
  expect_all_readable(tab)
}

// A game that's still going, in which both builders fly high flags and like the same few plays.
// That makes for long stacks on one hook, or rows of short girders, or halves that nearly touch.
fn crowded_game(crossing: Crossing, deal_number: DealNumber) -> Progress {
  var progress = Progress { crossing, deal_number }, rng = random.new(deal_number)
  tastes = List.filled_by(8, _ => rng.below(100))
  loop {
    ways = ways_to_play_on(progress.game(), :fly(9 - rng.below(3)))
    liked = ways.max_by(play => tastes[4 * Int(play.use) + play.card.length - 1]) else break
    progress.plays.push(liked)
  }

  progress
}

test "in crowded games, whichever card you pick, the weights, the flags and the sign can be read" {
  set_time_limit(240s)
  crossing = Crossing.all[each(0..Crossing.all.size)]
  tab = open_deal(crossing, 1)
  set_window(tab)
  var signs = 0
  for deal_number in 1..=8 {
    var progress = crowded_game(crossing, 8 * Int(crossing) + deal_number)

    // It has to be your turn, or Wren would play.
    progress.plays.truncate(progress.plays.size / 2 * 2)
    tab.store(:local, "progress", json.encode(progress))
    for card in 1..=4 {
      for key in ["f", "{10 - card}", "{card}"] { tab.press(key) }

      expect_all_readable(tab)
      signs += tab.count(css(".warning-sign"))
    }
  }

  expect signs > 0
}

// Measuring the page is slow, so many more games are only laid out.
test "in any crowded game, each weight has room to itself, at whatever height a flag flies" {
  set_time_limit(120s)
  crossing = Crossing.all[each(0..Crossing.all.size)]
  frame = Frame { width: each(620.0, 1200.0), span: crossing.span }
  for deal_number in 1..=1000 {
    game = crowded_game(crossing, deal_number).game()
    weights = Side.all.flat_map(side => weights_at(frame, side, game.half(side))).map(weight_area)
    for weight in weights {
      number = Area {
        ..weight,
        left: weight.left + 6.0,
        top: weight.top + 7.0,
        right: weight.right - 6.0,
      }

      expect weights.count(other => other.overlaps(number)) == 1 and weight.bottom <= water_y
    }

    for side in Side.all {
      for height in 1..=9 {
        flag = flag_area(frame, side, game.half(side), height)
        expect not weights.any(weight => weight.overlaps(flag))
      }
    }
  }
}
