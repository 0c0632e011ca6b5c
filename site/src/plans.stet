// How good a play looks to a builder, going by what they could do next with the rest of their hand.
import ./cards { Card }
import ./forecast { Grid, covers_river }
import ./game { Seat, misfit }
import ./half { Play, Tip, Use, exceeds, highest_height }

// A plan keeps this share of its worth for each turn that it needs, since the other half may move.
const kept_per_turn = 0.9
const kept_if_unfinished = 0.95
const luck_per_turn = 0.03
const cost_of_misleading = 0.1
const cost_of_load = 0.002

// `hope` is the height that the builder would most like to meet at after the play. It's none if
// they see no way to earn a star.
pub data Appraisal { score: F64, hope: Int? }

pub fn appraise(seat: Seat, worths: Grid, play: Play) -> Appraisal {
  proved require seat.is_in_bounds() and covers_river(worths, seat) and seat.allows(play)

  tip = seat.own.tip.after(play)
  stands = not seat.own.would_tip(play)
  if room_after(seat, tip) == 0 {
    score = worths[tip.reach][tip.height]
    return Appraisal { score, hope: if stands and score > 0.0 { tip.height } else { none } }
  }

  own_turns = (seat.turns_left - 1) / 2
  hand = seat.hand.filter(card => card != play.card)
  var best_at = List.filled(highest_height + 1, 0.0)
  explore(edit best_at, seat, worths, Plan {
    tip,
    hand,
    turns: own_turns,
    kept: kept_if_unfinished,
  })

  // The flag wins a tie, since it then misleads nobody.
  flag = (seat.own.tip.height + play.card.rise).clamp(1, highest_height)
  var best_height: Int = flag
  for height, worth in best_at {
    if worth > best_at[best_height] { best_height = height }
  }

  worth = best_at[best_height]
  hope = if stands and worth > 0.0 { best_height } else { none }
  luck = (1.0 - worth) * luck_per_turn * F64(seat.turns_left - 1)
  misleading = cost_of_misleading * (worth - best_at[flag])

  // A tower that leans a little backward is the readiest for whatever is drawn next.
  strain = if own_turns > 0 {
    cost_of_load * F64((tip.load + seat.own.limit / 3).abs())
  } else {
    0.0
  }

  Appraisal { score: worth + luck - misleading - strain, hope }
}

fn room_after(seat: Seat, tip: Tip) -> Int { seat.gap - (tip.reach - seat.own.tip.reach) }

// Where some plays would leave a builder, and how much of that place's worth they can count on.
data Plan { tip: Tip, hand: List<Card>, turns: Int, kept: F64 }

// Records, for each height, the worth of the best safe plan that ends there.
fn explore(edit best_at: [F64], seat: Seat, worths: Grid, plan: Plan) {
  proved require seat.is_in_bounds() and covers_river(worths, seat)
  proved require best_at.size == highest_height + 1 and 0 <= plan.turns < 100
  proved require plan.tip.could_follow(seat.own.tip, 100 - plan.turns, seat.gap)
  decreases plan.turns

  Tip { reach, height, .. } = plan.tip
  best_at[height] = max(best_at[height], plan.kept * worths[reach][height])
  room = room_after(seat, plan.tip)
  if plan.turns == 0 or room == 0 { return }

  for card in plan.hand {
    for use in Use.all {
      if use == :build and misfit(card, plan.tip, room) is not none { continue }
      tip = plan.tip.after(Play { card, use })
      if exceeds(tip.load, seat.own.limit) { continue }
      hand = plan.hand.filter(other => other != card)
      next = Plan { tip, hand, turns: plan.turns - 1, kept: plan.kept * kept_per_turn }
      explore(edit best_at, seat, worths, next)
    }
  }
}
