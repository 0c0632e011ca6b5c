// The whole page is drawn for two games that look the same from your seat, but in which Wren holds
// different cards. Any difference between the two pages would give something away.
import json
import random
import test_tabs { BrowserTab, css }
import ./cards { Card, shuffled_cards }
import ./crossings { Crossing }
import ./game { Game }
import ./half { Play, Signal }
import ./helpers { open_save, ways_to_play_on }
import ./progress { DealNumber, Progress, deal_count }

with test_tabs

// The cards that you'll have held after this many turns. You draw every other card from the end.
fn cards_you_see(deal_number: Int, turns: Int) -> List<Card> {
  cards = shuffled_cards(deal_number)
  drawn = List.filled_by((turns + 1) / 2, draw => cards[19 - 2 * draw])
  (drawn + cards[..4]).sorted_by(card => (card.length, card.rise))
}

// Makes the same safe plays and flags in both deals, at random. It's none if they end up looking
// different.
fn try_twins(
  deals: (DealNumber, DealNumber),
  turns: Int,
  edit rng: random.Rng,
) -> (Progress, Progress)? {
  crossing = try rng.choice(Crossing.all)
  var one = Game(crossing, deals.0), another = Game(crossing, deals.1), plays = List<Play>()
  for _ in 0..turns {
    side = try one.to_play()
    signal = try rng.choice([Signal.follow_card, :fly(2), :fly(7), :insist(7), :lower])
    shared = ways_to_play_on(one, signal).filter(way => another.seat(side).hand.has(way.card))
    play = try rng.choice(shared)
    (one, another) = (try one.after(play), try another.after(play))
    plays.push(play)
  }

  is_same_hand = one.seat(:partner).hand.all(card => another.seat(:partner).hand.has(card))
  if is_same_hand or one.seat(:you).hand != another.seat(:you).hand { return none }
  (
    Progress { crossing, deal_number: deals.0, plays },
    Progress { crossing, deal_number: deals.1, plays },
  )
}

fn find_twins(turns: Int, count: Int) -> List<(Progress, Progress)> {
  var found = List<(Progress, Progress)>(), rng = random.new(turns)
  var deals_by_cards = Map<List<Card>, List<DealNumber>>()
  for deal_number in 1..=deal_count {
    edit alike = deals_by_cards.get_or_insert(cards_you_see(deal_number, turns), [])
    for earlier in alike {
      for _ in 0..1 + 5 * turns {
        twins = try_twins((earlier, deal_number), turns, edit rng) else continue
        found.push(twins)
        if found.size == count { return found }
        break
      }
    }

    alike.push(deal_number)
  }

  found
}

// What the page says as it opens, with each card picked up, and with each dialog open. The deal's
// number is the one difference that's meant to show.
fn screens(progress: Progress) -> List<Text> {
  tab = open_save(json.encode(progress))
  var seen: List<Text> = [tab.title(), tab.screen(), "{tab.count(css("*"))} elements"]
  for key in ["1", "2", "3", "4"] {
    tab.press(key)
    seen.push(tab.screen())
  }

  for button in ["Rules", "New game"] {
    tab.click(button)
    seen.push(tab.screen())
    tab.press("escape")
  }

  tab.close()
  seen.map(screen => screen.replace("· deal {progress.deal_number}", "· deal N"))
}

// After 12 turns the deck is empty, and then you can work out Wren's hand for yourself.
test "the page says the same whatever Wren holds, on every turn while there's a deck" {
  set_time_limit(120s)
  twins = find_twins(each(0..12), 2)
  expect twins.size == 2
  for (one, another) in twins {
    seen = screens(one)
    expect seen.any(screen => screen.contains("· deal N"))
    expect seen == screens(another)
  }
}

// A test can't list an element's attributes, so these are the ones that could say or draw a card.
const attribute_names: List<Text> = [
  "class", "id", "style", "title", "hidden", "disabled", "aria-label", "aria-description",
  "aria-describedby", "aria-pressed", "transform", "fill", "stroke", "d", "points", "x", "y", "x1",
  "y1", "x2", "y2", "cx", "cy", "r", "width", "height",
]

// Adds a line for each of these attributes in or below an element, even one that doesn't show.
fn add_attributes(edit lines: List<Text>, tab: BrowserTab, path: Str, names: [Text]) {
  for name in names {
    if tab.attribute(css(path), name) is some(value) { lines.push("{path} {name}={value}") }
  }

  children = tab.count(css("{path} > *"))
  if children == 0 { return }
  names_below = names.filter(name => tab.count(css("{path} [{name}]")) > 0)
  if names_below.is_empty() { return }
  for child in 1..=children {
    add_attributes(edit lines, tab, "{path} > :nth-child({child})", names_below)
  }
}

// The order of a style's properties depends on what was drawn before, so each game has a new tab.
fn attributes(progress: Progress) -> List<Text> {
  tab = open_save(json.encode(progress))
  tab.press("1")
  var lines = List<Text>()
  add_attributes(edit lines, tab, "main", attribute_names)
  tab.close()
  lines
}

// Reading every element is slow, so this tries just one turn of each builder's.
test "the page is drawn and labeled the same whatever Wren holds" {
  set_time_limit(240s)
  (one, another) = find_twins(each(3, 4), 1)[0]
  lines = attributes(one)
  expect lines.count(line => line.ends_with("class=card-back")) == 4
  expect lines == attributes(another)
}
