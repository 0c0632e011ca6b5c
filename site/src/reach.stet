// Where a builder could bring their half with just the cards that they hold.
import ./cards { Card }
import ./game { Seat, misfit, turns_in_a_game }
import ./half { Height, Play, Tip, Use, exceeds }

// What a builder has to work with. `turns` counts only their own.
pub data Means { tip: Tip, limit: Size, hand: List<Card>, gap: Int, turns: Int }

// The upper bounds are loose, since they only rule out an overflow.
pub spec fn Means.is_in_bounds(self) -> Bool {
  0 <= @tip.reach <= @tip.reach + @gap <= 200
    and 1 <= @tip.height <= 9
    and @tip.load.abs() <= 99_999
    and @limit <= 9999
}

pub fn means_of(seat: Seat) -> Means {
  turns = turns_in_a_game / 2 - seat.own.pieces.size
  Means { tip: seat.own.tip, limit: seat.own.limit, hand: seat.hand, gap: seat.gap, turns }
}

// What's left after a play, before another card is drawn.
pub fn Means.after(self, play: Play) -> Means {
  tip = @tip.after(play)
  hand = @hand.filter(card => card != play.card)
  Means { tip, limit: @limit, hand, gap: @gap - (tip.reach - @tip.reach), turns: @turns - 1 }
}

// Whether any card in the hand could be built or hung now without tipping the tower.
pub fn Means.has_safe_play(self) -> Bool {
  @hand.any(
    card => not exceeds(@tip.after(Play { card, use: :hang }).load, @limit)
      or (misfit(card, @tip, @gap) is none
        and not exceeds(@tip.after(Play { card, use: :build }).load, @limit))
  )
}

// Whether these plays, in this order, would bring a half from that tip to this height. Each needs a
// turn and a card of its own, has to fit the gap, and mustn't tip the tower.
pub spec fn leads_to(
  height: Int,
  plays: [Play],
  tip: Tip,
  limit: Int,
  hand: [Card],
  gap: Int,
  turns: Int,
) -> Bool {
  play = plays.first() else return tip.height == height
  next = tip.after(play)
  room = if play.use == :build { gap - play.card.length } else { gap }
  turns > 0
    and gap > 0
    and hand.has(play.card)
    and room >= 0
    and 1 <= next.height <= 9
    and -limit <= next.load <= limit
    and leads_to(
      height,
      plays[1..],
      next,
      limit,
      hand.filter(card => card != play.card),
      room,
      turns - 1,
    )
}

pub spec fn Means.could_play(self, plays: [Play], height: Int) -> Bool {
  leads_to(height, plays, @tip, @limit, @hand, @gap, @turns)
}

// Some plays that a builder could make, in order, and where their half would then end.
pub data Plan { plays: List<Play>, reach: Int, height: Height }

pub fn plan_to_stay(means: Means) -> Plan {
  Plan { plays: [], reach: means.tip.reach, height: means.tip.height }
}

// Every plan that's safe, beginning with the one to stay put.
pub fn plans_for(means: Means) -> List<Plan> {
  proved require means.is_in_bounds()
  decreases max(0, means.turns)
  claim result.size > 0
  claim every plan in result { means.could_play(plan.plays, plan.height) }
  claim every plan in result { 0 <= plan.reach <= means.tip.reach + means.gap }

  // No height is missed.
  claim every height: Int, plays: List<Play> {
    if means.could_play(plays, height) { result.any(plan => plan.height == height) }
  }

  var plans: List<Plan> = [plan_to_stay(means)]
  if means.turns <= 0 or means.gap == 0 { return plans }
  for i, card in means.hand {
    for j, use in Use.all {
      invariant every height: Int, plays: List<Play> {
        is_tried = plays.is_empty()
          or means.hand[..i].has(plays[0].card)
          or (plays[0].card == card and Int(plays[0].use) < j)
        if is_tried and means.could_play(plays, height) { plans.any(plan => plan.height == height) }
      }

      if use == :build and misfit(card, means.tip, means.gap) is not none { continue }
      first = Play { card, use }
      next = means.after(first)
      if exceeds(next.tip.load, means.limit) { continue }
      plans.append(plans_for(next).map(rest => Plan { ..rest, plays: [first] + rest.plays }))
    }
  }

  plans
}

pub fn heights_within_reach(seat: Seat) -> Set<Int> {
  proved require seat.is_in_bounds()
  spec turns = 7 - seat.own.pieces.size
  claim every height: Int {
    result.has(height) == any plays: List<Play> {
      leads_to(height, plays, seat.own.tip, seat.own.limit, seat.hand, seat.gap, turns)
    }
  }

  Set.of(plans_for(means_of(seat)).map(plan => Int(plan.height)))
}
