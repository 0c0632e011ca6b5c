// What a save keeps, and how an old, edited or unreadable one opens.
import json
import test_tabs { css, open_tab, wait }
import ./cards { Card, card_of }
import ./crossings { Crossing }
import ./game { Game }
import ./helpers {
  after_a_round, build, card_label, expect_in_sight, hang, marked, old_save, one_girder_each,
  open_deal, open_save, parse_plays, picture_label, play, played_out, setting, stand_in, text_of,
  to_a_daring_leap, to_a_gap_of_one, to_the_last_turn, written,
}
import ./partner { choose }
import ./progress { DealNumber, Progress }

const lost_save = "Your saved game couldn't be read, so this is a new one, with no best stars."

test "a game that's saved and read back after each play is the game that was played" {
  crossing = Crossing.all[each(0..Crossing.all.size)]
  deal_number: DealNumber = each(1, 2, 9999)
  var progress = Progress { crossing, deal_number }, game = Game(crossing, deal_number)
  while game.to_play() is some(side) {
    play = choose(game.seat(side)) else panic("a hand ran out")
    expect game.play(side, play)
    if side == :you { progress.add_your_play(play) } else { progress.add_partners_play() }
    progress = json.decode<Progress>(json.encode(progress))
    expect progress.game() == game
  }
}

test "a save keeps each flag, and one from before flags could be chosen follows the cards" {
  var progress = written(:millbrook, 1, to_a_gap_of_one)
  progress.add_your_play(hang(card_of(3, -1), :fly(9)))
  game = json.decode<Progress>(json.encode(progress)).game()
  expect game.half(:you).pieces.map(piece => piece.flag) == [5, 6, 3, 7, 9]
  expect game.half(:partner).pieces.map(piece => piece.flag) == [5, 6, 6, 6]
}

test "stars are kept for the crossing that earned them" {
  var progress = played_out(Progress {})
  progress.start(:heron, 2)
  expect progress.game().turns_taken() == 0
  expect (progress.stars_at(:millbrook), progress.stars_at(:heron)) == (3, 0)
}

test "your best stars outlast a worse game and a reload" with test_tabs {
  tab = open_save(json.encode(played_out(written(:millbrook, 1))))
  wait(1s)
  tab.click("Same deal again")
  play(tab, "hang 4/4/+2, hang 3/3/+1")
  tab.click("Let it fall")
  tab.reload()
  tab.click("New game")
  expect tab.count(css(".crossing .earned")) == 3
  expect tab.count(css(".crossing:first-child .earned")) == 3
}

test "the game goes on when the browser can't save it" with test_tabs {
  tab = open_tab("/")
  tab.set_storage_full(true)
  play(tab, "build 4/4/+2")
  expect picture_label(tab) == one_girder_each
}

// A save doesn't hold the deck, so a change to the shuffle would spoil it as a new format would.
test "a save from an earlier visit opens as the same game, with its stars" with test_tabs {
  lines: List<Text> = [
    `{"crossing":"frost","deal_number":21,"plays":[`,
    `{"card":{"length":2,"weight":3,"rise":2},"use":"hang"},`,
    `{"card":{"length":2,"weight":3,"rise":-1},"use":"hang"},`,
    `{"card":{"length":2,"weight":2,"rise":0},"use":"build"},`,
    `{"card":{"length":1,"weight":3,"rise":0},"use":"build"}],`,
    `"best_stars":[["millbrook",3],["heron",1]]}`,
  ]
  tab = open_save(lines.join(""))
  expect text_of(tab, ".sum") == "− 3×2 + 2×2 = −2 | − 3×2 + 3×1 = −3"
  expect text_of(tab, ".playing-card b") == "3 | 2 | +2 | 2 | 4 | +1 | 1 | 2 | −2 | 3 | 1 | 0"
  tab.click("New game")
  stars = List.filled_by(5, i => tab.count(css(".crossing:nth-child({i + 1}) .earned")))
  expect stars == [3, 1, 0, 0, 0]
}

test "an old save's flags are where its cards pointed, and that's all that Wren says of them"
    with test_tabs {
  tab = open_save(old_save(:millbrook, 1, to_a_gap_of_one))
  expect text_of(tab, ".turn b, .measure") == "gap 1 | Your turn."
  expect text_of(tab, ".flags b") == "5, 6, 3, 7 | 5, 6, 6, 6"
  expect marked(tab) == "5 | 6 | 7" and setting(tab) == "Follow the card"
  play(tab, "build 1/1/-1 9")
  expect text_of(tab, "#reason") == "You met at height 6, with no gap and no step."
  expect tab.count(css(".earned")) == 3 and text_of(tab, ".side-you .flags b") == "5, 6, 3, 7, 9"
  expect tab.texts(css(".debrief li b"))
    == [5, 6, 6, 6].map(flag => "My flag of {flag} followed my card.")
}

test "an old save of a finished game opens with its star and its last flags" with test_tabs {
  tab = open_save(old_save(:frost, 21, to_a_daring_leap))
  expect tab.count(css(".earned")) == 1 and text_of(tab, ".half .flag") == "5 | 4"
}

test "a saved play that breaks the rules is dropped, and the game goes on" {
  forged = build(Card { length: 4, weight: 1, rise: 0 })
  var progress = Progress { plays: [forged] }
  expect progress.game().turns_taken() == 0
  progress = after_a_round(progress, stand_in(progress.game()))
  expect progress.game().turns_taken() == 2 and not progress.plays.has(forged)
}

test "a save with an illegal play opens from before it, with its stars and no notice"
    with test_tabs {
  // You don't hold the third card.
  plays = parse_plays("build 4/4/+2, build 3/1/0, build 2/4/+1, hang 2/2/0")
  best_stars = Map.of([Crossing.heron], crossing => (crossing, 2))
  tab = open_save(json.encode(Progress { plays, best_stars }))
  expect text_of(tab, ".turn b") == "Your turn." and not tab.is_visible(lost_save)
  expect text_of(tab, ".load b") == "16 | 3" and text_of(tab, ".standing dd") == "5 | 0 | 10 | 6"
  tab.click("New game")
  expect text_of(tab, "dialog .stars") == "☆☆☆ | ★★☆ | ☆☆☆ | ☆☆☆ | ☆☆☆"
}

test "Wren names no plan for a flag that's been edited into a save" with test_tabs {
  edited = to_a_gap_of_one.replace("build 3/1/0", "build 3/1/0 9")
  tab = open_deal(:millbrook, 1, "{edited}, build 1/1/-1")
  expect tab.count(css(".earned")) == 3 and text_of(tab, ".side-partner .flags b") == "9, 6, 6, 6"
  expect text_of(tab, ".debrief li:first-child")
    == "I built length 3, weight 1, rise 0. I flagged 9."
}

test "plays that are saved after the end of a game are ignored" {
  var progress = played_out(written(:frost, 21))
  finished = progress.game()
  progress.plays.push(hang(finished.seat(:you).hand[0]))
  expect finished.turns_taken() == 14 and progress.game() == finished
}

test "a save that can't be read gives a fresh game" with test_tabs {
  tab = open_save(each("not JSON", `{"deal_number":0}`, `{"crossing":"styx"}`))
  play(tab, "build 4/4/+2")
  expect picture_label(tab) == one_girder_each
}

test "a save that's cut off opens as a new game that says so, until your first play"
    with test_tabs {
  save = old_save(:frost, 21, to_the_last_turn)
  tab = open_save(save.first_bytes(save.size / 2))
  expect text_of(tab, ".masthead p") == "Millbrook · deal 1" and tab.is_visible(lost_save)
  play(tab, "build 4/4/+2")
  expect not tab.is_visible(lost_save)
  tab.reload()
  expect not tab.is_visible(lost_save) and text_of(tab, ".side-you .load b") == "16"
}

// The save has been cut short, or has had a piece cut out of it, which may leave it readable.
test "the page says that a save is lost just when it can't be read" (start: u16, length: u16)
    with test_tabs {
  set_time_limit(120s)
  whole = json.encode(Progress {
    ..written(:frost, 21, to_the_last_turn),
    best_stars: Map.of([Crossing.heron], crossing => (crossing, 2)),
  })

  from = start % whole.size
  save = "{whole[..from]}{whole[min(whole.size, from + length)..]}"
  expect open_save(save).is_visible(lost_save) == (json.try_decode<Progress>(save) is none)
}

test "a first visit and a whole save say nothing of a lost one, and an empty or unsound one does"
    with test_tabs {
  for save in [none, some(old_save(:frost, 21, to_the_last_turn))] {
    expect not open_save(save).is_visible(lost_save)
  }

  too_long = `{"plays":[{"card":{"length":5,"weight":1,"rise":0},"use":"hang"}]}`
  for save in ["", "null", `{"deal_number":0}`, `{"crossing":"styx"}`, too_long] {
    expect open_save(save).is_visible(lost_save)
  }
}

test "word of a lost save stays until a play or a new game, even of the same deal or with no room to save"
    with test_tabs {
  (tab, other) = (open_save("not JSON"), open_save("not JSON"))
  tab.reload()
  for target in [
    "Mute", "Flag 7", "Insist", card_label("4/4/+2"), "Rules", "Got it", "New game", "Cancel",
  ] {
    tab.click(target)
  }

  wait(1m)
  expect tab.is_visible(lost_save)
  step = each("play", "deal", "deal the same")
  is_full = each(false, true)
  tab.set_storage_full(is_full)
  if step == "play" {
    play(tab, "build 4/4/+2")
  } else {
    tab.click("New game")
    if step == "deal the same" { tab.type(css("#deal-number"), "1") }
    tab.click("Deal")
  }

  expect not tab.is_visible(lost_save)
  if is_full { return }
  tab.reload()
  expect not tab.is_visible(lost_save) and not other.is_visible(lost_save)
  expect step == "deal" or text_of(tab, ".masthead p") == "Millbrook · deal 1"
}

test "word of a lost save is in sight, and covers nothing that you play with" with test_tabs {
  (width, height) = each((360, 640), (1280, 720))
  tab = open_save("not JSON")
  tab.resize(width, height)
  wait(1s)
  for key in ["1", "2"] {
    notice = tab.bounding_box(css(".lost-save"))
    expect 0.0 <= notice.y and notice.y + notice.height <= F64(height)
    expect not tab.bounding_boxes(css("button, input, .scene")).any(box => box.overlaps(notice))
    expect_in_sight(tab, F64(width), F64(height))
    tab.press(key)
  }
}
