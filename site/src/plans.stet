// How good a play looks to a builder, going by what they could do next with the rest of their hand.
import ./forecast { Grid, covers_river }
import ./game { Seat }
import ./half { Play }
import ./join { Join }
import ./reach { Plan, means_of, plan_to_stay, plans_for }

// A plan keeps this share of its worth for each turn that it needs, since the other half may move.
const kept_per_turn = 0.9

// Even a plan to stay put keeps only this share, so closing the gap now beats hoping for as good a
// join later.
const kept_if_unfinished = 0.95

// Cards that are yet to be drawn may do better than any plan. Each turn that's left, yours too, is
// counted on for this share of what the best plan lacks.
const luck_per_turn = 0.03

const cost_of_load = 0.002
const risk_per_unsafe_turn = 0.1

// Equal worths can differ in their last digits, since their parts are added in different orders.
const rounding = 1e-9

fn score_of(seat: Seat, worths: Grid, play: Play) -> F64 {
  proved require seat.is_in_bounds() and covers_river(worths, seat) and seat.allows(play)

  means = means_of(seat).after(play)
  if means.gap == 0 { return worths[means.tip.reach][means.tip.height] }

  plans = plans_for(means)
  worth = best_worth(plans, worths)
  luck = (1.0 - worth) * luck_per_turn * F64(seat.turns_left - 1)

  // A tower that leans a little backward is the readiest for whatever is drawn next.
  strain = if means.turns > 0 {
    cost_of_load * F64((means.tip.load + seat.own.limit / 3).abs())
  } else {
    0.0
  }

  // There's no passing, so each turn for which the kept cards have no safe play is a risk.
  safe_turns = plans.map(plan => plan.plays.size).max() else 0
  risk = risk_per_unsafe_turn * worth * F64(min(means.turns, means.hand.size) - safe_turns)
  worth + luck - strain - risk
}

data Scored { play: Play, score: F64 }

// Plays that score the same stay in order.
pub fn best_first(seat: Seat, worths: Grid, plays: [Play]) -> List<Play> {
  proved require seat.is_in_bounds() and covers_river(worths, seat)
  proved require every play in plays { seat.allows(play) }
  claim result.size == plays.size and every play: Play { result.has(play) == plays.has(play) }

  scored = plays.map(play => Scored { play, score: score_of(seat, worths, play) })
  scored.sorted_by(it => -it.score).map(it => it.play)
}

// The plan that the builder would most like to follow after this play, or none if they have no
// hope of a star.
pub fn hope_after(seat: Seat, worths: Grid, play: Play) -> Plan? {
  proved require seat.is_in_bounds() and covers_river(worths, seat) and seat.allows(play)
  claim if result is some(plan) {
    means_of(seat).after(play).could_play(plan.plays, plan.height)
  }

  if seat.own.would_tip(play) { return none }
  means = means_of(seat).after(play)
  if means.gap == 0 or seat.turns_left == 1 {
    join = Join { gap: means.gap, step: (means.tip.height - seat.other.tip.height).abs() }
    return if join.grade() == :missed { none } else { plan_to_stay(means) }
  }

  plans = plans_for(means)
  most = best_worth(plans, worths)
  if most == 0.0 { return none }

  // In a tie, the flag stays where it is.
  best = plans.filter(plan => discounted_worth(plan, worths) >= most * (1.0 - rounding))
  best.first_where(plan => seat.own.flag() is some(flag) and plan.height == flag) else best.first()
}

fn best_worth(plans: [Plan], worths: Grid) -> F64 {
  proved require every plan in plans {
    0 <= plan.reach < worths.size and plan.height < worths[plan.reach].size
  }

  var most = 0.0
  for plan in plans { most = max(most, discounted_worth(plan, worths)) }

  most
}

// What the place where a plan ends is worth, less a share for the time that it takes.
pub fn discounted_worth(plan: Plan, worths: Grid) -> F64 {
  proved require 0 <= plan.reach < worths.size and plan.height < worths[plan.reach].size

  var kept = kept_if_unfinished
  for _ in plan.plays { kept *= kept_per_turn }

  kept * worths[plan.reach][plan.height]
}
