import json
import test_tabs { BrowserTab, css, open_tab, wait }
import ./helpers {
  card_label, choose_flag, open_deal, open_save, pick, picture_label, play, played_out, text_of,
  to_a_gap_of_one, to_the_last_turn, written,
}

with test_tabs

const nothing_built = "Your half reaches 0 at height 3. Wren's reaches 0 at height 5."
const one_girder_each = "Your half reaches 4 at height 5. Wren's reaches 3 at height 5."

test "the page opens on a river with nothing built, and no card picked" {
  tab = open_tab("/")
  expect picture_label(tab) == nothing_built
  expect text_of(tab, ".playing-card b") == "4 | 4 | +2 | 2 | 1 | −2 | 1 | 1 | −1 | 3 | 3 | +1"
  expect tab.is_disabled("Build it") and tab.is_disabled("Hang it")
}

test "you build a girder, Wren answers, and both survive a reload" {
  tab = open_tab("/")
  play(tab, "build 4/4/+2")
  tab.reload()
  expect picture_label(tab) == one_girder_each
  expect text_of(tab, ".turn")
    == "Your turn. Wren built length 3, weight 1, rise 0, and flagged height 5."
  expect tab.count(css(".playing-card")) == 4 and not tab.is_visible(card_label("4/4/+2"))
}

test "each choice says what it would lead to" {
  tab = open_tab("/")
  pick(tab, "4/4/+2")
  expect text_of(tab, "#outlook-build")
    == "End at height 5, with a gap of 8, and flag 5. Load 0 + 4×4 = 16"
  play(tab, "build 4/4/+2")
  pick(tab, "3/3/+1")
  expect text_of(tab, "#outlook-build") == "Your tower would tip! You'd flag 6. Load 16 + 3×7 = 37"
  expect text_of(tab, "#outlook-hang") == "Stay at height 5, and flag 6. Load 16 − 3×3 = 7"
}

test "a girder that would dip into the river can only be hung" {
  tab = open_tab("/")
  play(tab, "build 2/1/-2")
  pick(tab, "1/1/-1")
  expect text_of(tab, "#outlook-build") == "It would dip below height 1."
  expect tab.is_disabled("Build it") and not tab.is_disabled("Hang it")
}

test "you can't play while Wren thinks, and a reload doesn't lose Wren's turn" {
  tab = open_tab("/")
  play(tab, "build 4/4/+2", then_wait: 0s)
  pick(tab, "3/3/+1")
  expect text_of(tab, ".turn") == "Wren is thinking…" and tab.is_disabled("Hang it")
  tab.reload()
  wait(5s)
  expect picture_label(tab) == one_girder_each
}

test "a play that would tip your tower can be taken back" {
  tab = open_tab("/")
  play(tab, "build 4/4/+2, build 3/3/+1")
  expect tab.is_visible("Its load would be 37, and it can only take 20 either way.")
  tab.click("Think again")
  expect picture_label(tab) == one_girder_each and not tab.is_disabled("Hang it")
}

test "two tabs share a game, and Wren plays only once" {
  (first, second) = (open_tab("/"), open_tab("/"))
  pick(second, "4/4/+2")
  play(first, "build 4/4/+2")
  wait(5s)
  expect picture_label(first) == one_girder_each and picture_label(second) == one_girder_each
  expect second.is_disabled("Hang it")
}

test "an answer is ignored if another tab has played since the question" {
  (first, second) = (open_tab("/"), open_tab("/"))
  play(first, "build 4/4/+2")
  play(first, "build 3/3/+1")
  play(second, "hang 1/1/-1")
  before = picture_label(second)
  first.click("Let it fall")
  expect picture_label(first) == before
}

test "the game goes on when the browser can't save it" {
  tab = open_tab("/")
  tab.set_storage_full(true)
  play(tab, "build 4/4/+2")
  expect picture_label(tab) == one_girder_each
}

test "the page fits a phone" {
  tab = open_tab("/")
  tab.resize(340, 700)
  play(tab, "build 4/4/+2")
  expect not tab.overflows_horizontally(css("html"))
}

fn expect_in_sight(tab: BrowserTab, width: F64, height: F64) {
  for part in [".scene", ".hand", ".flag-setting", ".choices"] {
    box = tab.bounding_box(css(part))
    expect 0.0 <= box.y and box.y + box.height <= height
    expect 0.0 <= box.x and box.x + box.width <= width and box.height > 40.0
  }

  for part in [".insist", ".standing"] {
    box = tab.bounding_box(css(part))
    expect 0.0 <= box.y and box.y + box.height <= height and box.height >= 24.0
    expect 0.0 <= box.x and box.x + box.width <= width and box.width >= 24.0
  }
}

test "the bridge, your cards, your flag's setting and both buttons are in sight together" {
  set_time_limit(120s)
  (width, height) = each((360, 640), (1280, 720))
  progress = each(
    Progress {},
    written(:millbrook, 1, to_a_gap_of_one),
    played_out(written(:lantern, 115), rounds: 6),
  )
  tab = open_save(json.encode(progress))
  tab.resize(width, height)
  wait(1s)
  expect_in_sight(tab, F64(width), F64(height))
  for key in ["1", "2", "3", "4"] {
    tab.press(key)
    expect_in_sight(tab, F64(width), F64(height))
  }
}

test "on a small phone all that stays in sight while you insist, and when Wren has answered" {
  set_time_limit(120s)
  (progress, height) = each(
    (Progress { crossing: :frost, deal_number: 2 }, 9),
    (written(:millbrook, 1, to_a_gap_of_one), 8),
  )
  tab = open_save(json.encode(progress))
  tab.resize(360, 640)
  choose_flag(tab, :insist(height))
  if each(false, true) {
    play(tab, "hang 1/1/-1")
    tab.click("Insist")
    expect text_of(tab, ".turn").contains("along with you")
  }

  for key in ["1", "2", "3", "4"] {
    tab.press(key)
    expect_in_sight(tab, 360.0, 640.0)
  }
}

test "a save that can't be read gives a fresh game" {
  tab = open_save(each("not JSON", `{"deal_number":0}`, `{"crossing":"styx"}`))
  play(tab, "build 4/4/+2")
  expect picture_label(tab) == one_girder_each
}

test "word of a lost save is in sight, and covers nothing that you play with" {
  (width, height) = each((360, 640), (1280, 720))
  tab = open_save("not JSON")
  tab.resize(width, height)
  wait(1s)
  for key in ["1", "2"] {
    notice = tab.bounding_box(css(".lost-save"))
    expect 0.0 <= notice.y and notice.y + notice.height <= F64(height)
    expect not tab.bounding_boxes(css("button, input, .scene")).any(box => box.overlaps(notice))
    expect_in_sight(tab, F64(width), F64(height))
    tab.press(key)
  }
}

test "clicking at random never breaks the page" {
  set_time_limit(120s)
  open_tab("/").run_random_steps(80)
}

test "you're told when it's your last turn" {
  a_round_earlier = to_the_last_turn.replace(", build 4/2/0, hang 1/1/-1", "")
  expect text_of(open_deal(:frost, 21, a_round_earlier), ".turn b") == "Your turn."
  expect text_of(open_deal(:frost, 21, to_the_last_turn), ".turn b") == "Your last turn."
}

const style_sheet: [u8] = embed "../style.css"

// This style sheet also reaches Stet's notices, such as that a save failed, whose words are dark. A
// test can't read a color off the page, so this reads the rules.
test "a rule that gives buttons a background gives their words a color too" {
  rules = style_sheet.utf8_lossy().split('}').list()
  painting = rules.filter(rule => rule.contains("button") and rule.contains("background"))
  expect not painting.is_empty()
  expect painting.filter(rule => not rule.contains(" color: ")).map(rule => Text(rule.trim())) == []
}

// A save doesn't hold the deck, so a change to the shuffle would spoil it as a new format would.
test "a save from an earlier visit opens as the same game, with its stars" {
  lines: List<Text> = [
    `{"crossing":"frost","deal_number":21,"plays":[`,
    `{"card":{"length":2,"weight":3,"rise":2},"use":"hang"},`,
    `{"card":{"length":2,"weight":3,"rise":-1},"use":"hang"},`,
    `{"card":{"length":2,"weight":2,"rise":0},"use":"build"},`,
    `{"card":{"length":1,"weight":3,"rise":0},"use":"build"}],`,
    `"best_stars":[["millbrook",3],["heron",1]]}`,
  ]
  tab = open_save(lines.join(""))
  expect text_of(tab, ".sum") == "− 3×2 + 2×2 = −2 | − 3×2 + 3×1 = −3"
  expect text_of(tab, ".playing-card b") == "3 | 2 | +2 | 2 | 4 | +1 | 1 | 2 | −2 | 3 | 1 | 0"
  tab.click("New game")
  stars = List.filled_by(5, i => tab.count(css(".crossing:nth-child({i + 1}) .earned")))
  expect stars == [3, 1, 0, 0, 0]
}
