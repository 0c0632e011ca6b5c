// How good a play looks to a builder, going by what they could do next with the rest of their hand.
import ./forecast { Grid, covers_river }
import ./game { Seat }
import ./half { Height, Play }
import ./join { Join }
import ./reach { Plan, means_of, plan_to_stay, plans_for }

// A plan keeps this share of its worth for each turn that it needs, since the other half may move.
const kept_per_turn = 0.9
const kept_if_unfinished = 0.95
const luck_per_turn = 0.03
const cost_of_load = 0.002
const risk_per_unsafe_turn = 0.1

// Equal worths can differ in their last digits, since their parts are added in different orders.
const rounding = 1e-9

// If there's a height to aim at, ending at any other is worth nothing.
pub fn score_of(seat: Seat, worths: Grid, play: Play, aim: Height? = none) -> F64 {
  proved require seat.is_in_bounds() and covers_river(worths, seat) and seat.allows(play)

  means = means_of(seat).after(play)
  if means.gap == 0 { return worths[means.tip.reach][means.tip.height] }

  plans = plans_for(means)
  worth = best_worth(plans, worths, aim)
  luck = (1.0 - worth) * luck_per_turn * F64(seat.turns_left - 1)

  // A tower that leans a little backward is the readiest for whatever is drawn next.
  strain = if means.turns > 0 {
    cost_of_load * F64((means.tip.load + seat.own.limit / 3).abs())
  } else {
    0.0
  }

  // There's no passing, so each turn for which the kept cards have no safe play is a risk.
  safe_turns = plans.map(plan => plan.plays.size).max() else 0
  risk = risk_per_unsafe_turn * worth * F64(min(means.turns, means.hand.size) - safe_turns)
  worth + luck - strain - risk
}

// The plan that the builder would most like to follow after this play, or none if they have no
// hope of a star.
pub fn hope_after(seat: Seat, worths: Grid, play: Play) -> Plan? {
  proved require seat.is_in_bounds() and covers_river(worths, seat) and seat.allows(play)
  claim if result is some(plan) {
    means_of(seat).after(play).could_play(plan.plays, plan.height)
  }

  if seat.own.would_tip(play) { return none }
  means = means_of(seat).after(play)
  if means.gap == 0 or seat.turns_left == 1 {
    join = Join { gap: means.gap, step: (means.tip.height - seat.other.tip.height).abs() }
    return if join.grade() == :missed { none } else { plan_to_stay(means) }
  }

  plans = plans_for(means)
  most = best_worth(plans, worths, none)
  if most == 0.0 { return none }

  // In a tie, the flag stays where it is.
  best = plans.filter(plan => worth_of(plan, worths) >= most * (1.0 - rounding))
  best.first_where(plan => seat.own.flag() is some(flag) and plan.height == flag) else best.first()
}

// The best plan for ending at this height after this play, even if it would earn no star. It's none
// if the play leaves the height out of reach.
pub fn plan_toward(height: Height, seat: Seat, worths: Grid, play: Play) -> Plan? {
  proved require seat.is_in_bounds() and covers_river(worths, seat) and seat.allows(play)
  spec means = means_of(seat).after(play)
  spec is_in_reach = any plays: List<Play> { means.could_play(plays, height) }
  claim (result is not none) == (is_in_reach and not seat.own.would_tip(play))
  claim if result is some(plan) {
    plan.height == height and means.could_play(plan.plays, height)
  }

  claim if result is some(plan) { 0 <= plan.reach < worths.size }

  if seat.own.would_tip(play) { return none }
  plans = plans_for(means_of(seat).after(play)).filter(plan => plan.height == height)
  plans.max_by(plan => (worth_of(plan, worths), -plan.plays.size))
}

// How good a play looks as a way to this height. Any hope of a star comes first, and without one,
// the sooner that the half gets there the better.
pub fn rank_toward(height: Height, seat: Seat, worths: Grid, play: Play) -> (Int, F64) {
  proved require seat.is_in_bounds() and covers_river(worths, seat) and seat.allows(play)
  proved require not seat.own.would_tip(play)
  proved require any plays: List<Play> { means_of(seat).after(play).could_play(plays, height) }

  plan = plan_toward(height, seat, worths, play) else panic("the height is out of reach")
  hopeless_turns = if worths[plan.reach][height] > 0.0 { 0 } else { 1 + plan.plays.size }
  (-hopeless_turns, score_of(seat, worths, play, aim: height))
}

fn best_worth(plans: [Plan], worths: Grid, aim: Height?) -> F64 {
  proved require every plan in plans {
    0 <= plan.reach < worths.size and plan.height < worths[plan.reach].size
  }

  var most = 0.0
  for plan in plans {
    if aim is none or aim == plan.height { most = max(most, worth_of(plan, worths)) }
  }

  most
}

fn worth_of(plan: Plan, worths: Grid) -> F64 {
  proved require 0 <= plan.reach < worths.size and plan.height < worths[plan.reach].size

  var kept = kept_if_unfinished
  for _ in plan.plays { kept *= kept_per_turn }

  kept * worths[plan.reach][plan.height]
}
