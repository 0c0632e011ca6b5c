// A builder's guess at how the join will turn out, for each place where their own half might end.
// The constants were tuned by playing a few thousand deals.
import ./cards { Card }
import ./game { Seat, misfit }
import ./half { Play, Tip, highest_height, lowest_height }
import ./join { Grade, Join }

// The other builder is taken to be this many times likelier to end at the height of their flag.
const trust_in_flag = 3.0
const most_girders_foreseen = 3
const typical_counterweight = 6

table worth_of_grade(grade: Grade) -> F64 {
  :missed   => 0.0
  :daring   => 0.12
  :bumpy    => 0.35
  :seamless => 1.0
}

// A number for each reach, and then each height.
pub type Grid = List<List<F64>>

pub spec fn covers_river(grid: Grid, seat: Seat) -> Bool {
  grid.size == seat.own.tip.reach + seat.gap + seat.other.tip.reach + 1
    and every column in grid { column.size == highest_height + 1 }
}

fn empty_grid(span: Int) -> Grid { List.filled(span + 1, List.filled(highest_height + 1, 0.0)) }

fn span_of(seat: Seat) -> Int { seat.own.tip.reach + seat.gap + seat.other.tip.reach }

// What it's worth, from 0 to 1, for this builder's half to end at each place.
pub fn forecast(seat: Seat) -> Grid {
  proved require seat.is_in_bounds()
  claim covers_river(result, seat)

  (span, chances) = (span_of(seat), where_other_may_end(seat))
  var worths = empty_grid(span)
  for reach in 0..=span {
    for height in lowest_height..=highest_height {
      worths[reach][height] = expected_worth(chances, span - reach, height)
    }
  }

  worths
}

// The other builder will make the best join that they can, so each grade only counts when the
// better ones are out of their reach. `distance` is measured from their tower.
fn expected_worth(chances: Grid, distance: Int, height: Int) -> F64 {
  proved require 0 <= distance < chances.size and lowest_height <= height <= highest_height
  proved require every column in chances { column.size == highest_height + 1 }

  var worth = 0.0, chance_of_nothing_better = 1.0
  for grade in [Grade.seamless, Grade.bumpy, Grade.daring] {
    for gap in 0..=min(1, distance) {
      for other_height in lowest_height..=highest_height {
        join = Join { gap, step: (other_height - height).abs() }
        if join.grade() != grade { continue }
        chance = chances[distance - gap][other_height]
        worth += chance_of_nothing_better * chance * worth_of_grade(grade)
        chance_of_nothing_better *= 1.0 - chance
      }
    }
  }

  worth
}

// The chance that the other builder could end at each place, if they wanted to.
fn where_other_may_end(seat: Seat) -> Grid {
  proved require seat.is_in_bounds()
  claim covers_river(result, seat)

  var grid = empty_grid(span_of(seat))
  add_odds(edit grid, seat, seat.unseen_cards(), Route {
    tip: seat.other.tip,
    cards: [],
    odds: 1.0,
  })

  for edit column in grid {
    if seat.other.flag() is some(flag) { column[flag] *= trust_in_flag }
    for edit odds in column { odds /= 1.0 + odds }
  }

  // They don't need any particular card to stay where they are.
  grid[seat.other.tip.reach][seat.other.tip.height] = 1.0
  grid
}

// Some girders that the other builder might add, with the odds that they'll have held them all.
data Route { tip: Tip, cards: List<Card>, odds: F64 }

// Adds the odds of this route, and of each longer one that begins with it.
fn add_odds(edit grid: Grid, seat: Seat, unseen: [Card], route: Route) {
  proved require seat.is_in_bounds() and covers_river(grid, seat)
  proved require route.cards.size <= most_girders_foreseen
  proved require route.tip.could_follow(seat.other.tip, route.cards.size, seat.gap)
  decreases most_girders_foreseen - route.cards.size
  claim covers_river(grid, seat)

  grid[route.tip.reach][route.tip.height] += route.odds
  (turns, girders) = (seat.turns_left / 2, route.cards.size + 1)
  if girders > min(turns, most_girders_foreseen) { return }

  // They hold four cards now, and draw another before each later turn.
  chance_of_holding = min(1.0, F64(3 + turns) / F64(unseen.size))
  bearable_load = seat.other.limit + typical_counterweight * (turns - girders)
  for card in unseen {
    room = seat.gap - (route.tip.reach - seat.other.tip.reach)
    if route.cards.has(card) or misfit(card, route.tip, room) is not none { continue }
    tip = route.tip.after(Play { card, use: :build })
    if tip.load > bearable_load { continue }

    // Dividing keeps the same cards from counting once for each order that they could come in.
    odds = route.odds * chance_of_holding / F64(girders)
    add_odds(edit grid, seat, unseen, Route { tip, cards: copy route.cards + [card], odds })
  }
}
