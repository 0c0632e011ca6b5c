import json
import test_tabs { css, open_tab, wait }
import ./helpers {
  card_label, choose_flag, expect_in_sight, one_girder_each, open_deal, open_save, pick,
  picture_label, play, played_out, text_of, to_a_gap_of_one, to_the_last_turn, written,
}

with test_tabs

const nothing_built = "Your half reaches 0 at height 3. Wren's reaches 0 at height 5."

test "the page opens on a river with nothing built, and no card picked" {
  tab = open_tab("/")
  expect picture_label(tab) == nothing_built
  expect text_of(tab, ".playing-card b") == "4 | 4 | +2 | 2 | 1 | −2 | 1 | 1 | −1 | 3 | 3 | +1"
  expect tab.is_disabled("Build it") and tab.is_disabled("Hang it")
}

test "the example game in README.md runs as it's shown" {
  tab = open_tab("/")
  expect text_of(tab, ".masthead p") == "Millbrook · deal 1"
  for (yours, load, answer, gap) in [
    ("build 4/4/+2", "16", "built length 3, weight 1, rise 0, and flagged height 5.", 5),
    ("hang 3/3/+1", "7", "built length 1, weight 2, rise +1, and flagged height 6.", 4),
    ("hang 3/4/-2 6", "−5", "hung length 4, weight 3, rise −2, and flagged height 6.", 4),
    ("build 3/2/+2", "9", "hung length 2, weight 2, rise 0, and flagged height 6.", 1),
  ] {
    play(tab, yours)
    expect text_of(tab, ".turn") == "Your turn. Wren {answer}"
    expect text_of(tab, ".measure, .side-you .load b") == "gap {gap} | {load}"
  }

  play(tab, "build 1/1/-1")
  expect text_of(tab, ".side-you .load b, #verdict, #reason")
    == "17 | Seamless! | You met at height 6, with no gap and no step."
  expect text_of(tab, ".verdict .stars") == "★★★"
  expect text_of(tab, ".debrief li:first-child")
    == "I built length 3, weight 1, rise 0. I flagged 5, and meant to stay put."
}

test "you build a girder, Wren answers, and both survive a reload" {
  tab = open_tab("/")
  play(tab, "build 4/4/+2")
  tab.reload()
  expect picture_label(tab) == one_girder_each
  expect text_of(tab, ".turn")
    == "Your turn. Wren built length 3, weight 1, rise 0, and flagged height 5."
  expect tab.count(css(".playing-card")) == 4 and not tab.is_visible(card_label("4/4/+2"))
}

test "each choice says what it would lead to" {
  tab = open_tab("/")
  pick(tab, "4/4/+2")
  expect text_of(tab, "#outlook-build")
    == "End at height 5, with a gap of 8, and flag 5. Load 0 + 4×4 = 16"
  play(tab, "build 4/4/+2")
  pick(tab, "3/3/+1")
  expect text_of(tab, "#outlook-build") == "Your tower would tip! You'd flag 6. Load 16 + 3×7 = 37"
  expect text_of(tab, "#outlook-hang") == "Stay at height 5, and flag 6. Load 16 − 3×3 = 7"
}

test "a girder that would dip into the river can only be hung" {
  tab = open_tab("/")
  play(tab, "build 2/1/-2")
  pick(tab, "1/1/-1")
  expect text_of(tab, "#outlook-build") == "It would dip below height 1."
  expect tab.is_disabled("Build it") and not tab.is_disabled("Hang it")
}

test "you can't play while Wren thinks, and a reload doesn't lose Wren's turn" {
  tab = open_tab("/")
  play(tab, "build 4/4/+2", then_wait: 0s)
  pick(tab, "3/3/+1")
  expect text_of(tab, ".turn") == "Wren is thinking…" and tab.is_disabled("Hang it")
  tab.reload()
  wait(5s)
  expect picture_label(tab) == one_girder_each
}

test "a play that would tip your tower can be taken back" {
  tab = open_tab("/")
  play(tab, "build 4/4/+2, build 3/3/+1")
  expect tab.is_visible("Its load would be 37, and it can only take 20 either way.")
  tab.click("Think again")
  expect picture_label(tab) == one_girder_each and not tab.is_disabled("Hang it")
}

test "two tabs share a game, and Wren plays only once" {
  (first, second) = (open_tab("/"), open_tab("/"))
  pick(second, "4/4/+2")
  play(first, "build 4/4/+2")
  wait(5s)
  expect picture_label(first) == one_girder_each and picture_label(second) == one_girder_each
  expect second.is_disabled("Hang it")
}

test "an answer is ignored if another tab has played since the question" {
  (first, second) = (open_tab("/"), open_tab("/"))
  play(first, "build 4/4/+2")
  play(first, "build 3/3/+1")
  play(second, "hang 1/1/-1")
  before = picture_label(second)
  first.click("Let it fall")
  expect picture_label(first) == before
}

test "the page fits a phone" {
  tab = open_tab("/")
  tab.resize(340, 700)
  play(tab, "build 4/4/+2")
  expect not tab.overflows_horizontally(css("html"))
}

test "the bridge, your cards, your flag's setting and both buttons are in sight together" {
  set_time_limit(120s)
  (width, height) = each((360, 640), (1280, 720))
  progress = each(
    Progress {},
    written(:millbrook, 1, to_a_gap_of_one),
    played_out(written(:lantern, 115), rounds: 6),
  )
  tab = open_save(json.encode(progress))
  tab.resize(width, height)
  wait(1s)
  expect_in_sight(tab, F64(width), F64(height))
  for key in ["1", "2", "3", "4"] {
    tab.press(key)
    expect_in_sight(tab, F64(width), F64(height))
  }
}

test "on a small phone all that stays in sight while you insist, and when Wren has answered" {
  set_time_limit(120s)
  (progress, height) = each(
    (Progress { crossing: :frost, deal_number: 2 }, 9),
    (written(:millbrook, 1, to_a_gap_of_one), 8),
  )
  tab = open_save(json.encode(progress))
  tab.resize(360, 640)
  choose_flag(tab, :insist(height))
  if each(false, true) {
    play(tab, "hang 1/1/-1")
    tab.click("Insist")
    expect text_of(tab, ".turn").contains("along with you")
  }

  for key in ["1", "2", "3", "4"] {
    tab.press(key)
    expect_in_sight(tab, 360.0, 640.0)
  }
}

test "clicking at random never breaks the page" {
  set_time_limit(120s)
  open_tab("/").run_random_steps(80)
}

test "you're told when it's your last turn" {
  a_round_earlier = to_the_last_turn.replace(", build 4/2/0, hang 1/1/-1", "")
  expect text_of(open_deal(:frost, 21, a_round_earlier), ".turn b") == "Your turn."
  expect text_of(open_deal(:frost, 21, to_the_last_turn), ".turn b") == "Your last turn."
}

const style_sheet: [u8] = embed "../style.css"

// This style sheet also reaches Stet's notices, such as that a save failed, whose words are dark. A
// test can't read a color off the page, so this reads the rules.
test "a rule that gives buttons a background gives their words a color too" {
  rules = style_sheet.utf8_lossy().split('}').list()
  painting = rules.filter(rule => rule.contains("button") and rule.contains("background"))
  expect not painting.is_empty()
  expect painting.filter(rule => not rule.contains(" color: ")).map(rule => Text(rule.trim())) == []
}
