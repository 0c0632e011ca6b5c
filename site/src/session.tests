// Whole games on the page, checked against a plain model that's written from README.md.
import json
import test_tabs { BrowserTab, css, wait }
import ./game { Game, Side }
import ./helpers { choose_flag, make_play, open_deal, picture_label, stand_in, text_of }
import ./partner { choose }

with test_tabs

data Tower { height: Int, limit: Int, reach: Int = 0, load: Int = 0, flags: List<Text> = [] }

fn Tower.add(edit self, play: Play) {
  Card { length, weight, rise } = play.card
  @flags.push(match play.signal {
    :follow_card => "{max(1, min(9, @height + rise))}"
    :fly(height) => "{height}"
    :insist(height) => "{height}!"
    :lower => "lowered"
  })

  if play.use == :build {
    @reach += length
    @height += rise
    @load += weight * @reach
  } else {
    @load -= weight * length
  }
}

fn expect_figures(tab: BrowserTab, span: Int, towers: [Tower], turns: Int) {
  for side in Side.all {
    tower = towers[Int(side)]
    expect text_of(tab, ".side-{side.name} .load").replace("−", "-")
      == "Load {tower.load}, limit ±{tower.limit}"
    flag = tower.flags.last() else ""
    expect text_of(tab, ".half.side-{side.name} .flag")
      == if flag == "lowered" { "" } else { flag.replace("!", "") }
    expect text_of(tab, ".side-{side.name} .flags b")
      == if tower.flags.is_empty() { "none yet" } else { tower.flags.join(", ") }
    expect tab.is_visible(css(".side-{side.name}.tipped")) == (tower.load.abs() > tower.limit)
  }

  (yours, wrens) = (towers[0], towers[1])
  (gap, step) = (span - yours.reach - wrens.reach, (yours.height - wrens.height).abs())
  expect text_of(tab, ".standing dd")
    == "{gap} | {step} | {max(0, 12 - turns)} | {7 - turns.ceil_div(2)}"
  expect picture_label(tab)
    == "Your half reaches {yours.reach} at height {yours.height}. Wren's reaches {wrens.reach} at height {wrens.height}."

  is_over = gap == 0 or turns == 14 or towers.any(tower => tower.load.abs() > tower.limit)
  expect tab.is_visible(css(".verdict")) == is_over
  if is_over { return }
  expect tab.count(css("td.is-played")) == turns
  if turns % 2 == 0 and wrens.flags.last() is some(flag) {
    news = if flag == "lowered" {
      "lowered its flag. It has no plan yet"
    } else {
      "flagged height {flag}"
    }

    your_flag = yours.flags.last() else ""
    reply = if your_flag == "{flag}!" {
      " It went along with you."
    } else if your_flag.ends_with("!") and flag != "lowered" {
      " It couldn't go along with you."
    } else {
      ""
    }

    expect text_of(tab, ".turn").ends_with("and {news}.{reply}")
  }
}

// Wren's own choices stand in for yours too, since they make for long games.
test "at every crossing the page shows each play as it was chosen, with the right figures" {
  set_time_limit(120s)
  crossing = Crossing.all[each(0..Crossing.all.size)]
  deal_number: DealNumber = each(21, 43, 2)
  is_insistent = deal_number == 2
  tab = open_deal(crossing, deal_number)

  // With no sound, this can run in the simulated browser.
  tab.click("Mute")
  var played = Game(crossing, deal_number), plays = List<Play>()
  var towers = [
    Tower { height: crossing.your_bank, limit: crossing.your_limit },
    Tower { height: crossing.far_bank, limit: crossing.far_limit },
  ]
  expect_figures(tab, crossing.span, towers, 0)
  while played.to_play() is some(side) {
    play = if side == :you {
      usual = stand_in(played)
      Play { ..usual, signal: usual.signal.with_insistence(is_insistent) }
    } else {
      choose(played.seat(side)) else panic("a hand ran out")
    }

    expect played.play(side, play)
    plays.push(play)
    towers[Int(side)].add(play)
    if side == :you {
      if play.signal == :follow_card { choose_flag(tab, :follow_card) }
      make_play(tab, play)
      if towers[0].load.abs() > towers[0].limit { tab.click("Let it fall") }
    } else {
      wait(1500ms)
    }

    expect_figures(tab, crossing.span, towers, plays.size)
  }

  stored = tab.stored(:local, "progress") else panic("nothing was saved")
  expect json.decode<Progress>(stored).plays == plays
}
