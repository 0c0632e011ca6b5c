// How the partner plays toward a height that you insist on.
import ./forecast { Grid, covers_river, forecast }
import ./game { Seat }
import ./half { Height, Play }
import ./options { keeps_a_safe_play, options_of, unflagged, ways_to_go_on }
import ./plans { best_first, discounted_worth }
import ./reach { Plan, means_of, plans_for }
import ./terms { leaves_a_safe_play, leaves_open }

// A play that keeps the height within reach, with how many more it would take to get there, and
// whether that could earn a star.
data Way { play: Play, plays_needed: Int, has_hope: Bool }

// The best play toward this height, or none if it would take a bluff or the end of the game.
pub fn play_along(seat: Seat, height: Height) -> Play? {
  proved require seat.is_in_bounds()
  claim if result is some(chosen) {
    chosen.signal == :fly(height) and leaves_open(height, seat, chosen)
  }

  claim every play: Play {
    if leaves_open(height, seat, play) {
      result is some(chosen)
        and (leaves_a_safe_play(seat, chosen) or not leaves_a_safe_play(seat, play))
    }
  }

  worths = only_at(height, forecast(seat))

  // Keeping a safe play comes first, then any hope of a star or else the shortest way, and then the
  // score.
  ways = ways_toward(height, seat, worths)
  finalists = most_promising_of(most_careful_of(seat, ways))
  best = try best_first(seat, worths, finalists.map(way => way.play)).first()
  prove every play: Play {
    if leaves_open(height, seat, play) and leaves_a_safe_play(seat, play) {
      any way in ways { leaves_a_safe_play(seat, way.play) }
    }
  }

  prove finalists.any(way => way.play == best)
  Play { ..best, signal: :fly(height) }
}

// The same worths at this height, and nothing at any other.
fn only_at(height: Height, worths: Grid) -> Grid {
  claim result.size == worths.size
    and every i in 0..worths.size { result[i].size == worths[i].size }

  worths.map(column => {
    List.filled_by(column.size, at => if at == height { column[at] } else { 0.0 })
  })
}

fn ways_toward(height: Height, seat: Seat, worths: Grid) -> List<Way> {
  proved require seat.is_in_bounds() and covers_river(worths, seat)
  claim every way in result { leaves_open(height, seat, way.play) }
  claim every play: Play {
    if leaves_open(height, seat, play) { result.any(way => way.play == unflagged(play)) }
  }

  going_on = ways_to_go_on(seat, options_of(seat))
  prove every play: Play {
    if leaves_open(height, seat, play) {
      going_on.has(unflagged(play)) and leaves_open(height, seat, unflagged(play))
    }
  }

  ways = going_on.filter_map(play => {
    plan = try plan_toward(height, seat, worths, play)
    Way { play, plays_needed: plan.plays.size, has_hope: worths[plan.reach][height] > 0.0 }
  })

  prove every play in going_on {
    if leaves_open(height, seat, play) { ways.any(way => way.play == play) }
  }

  ways
}

// Those that keep a safe play for the next turn, or all of them if none does.
fn most_careful_of(seat: Seat, ways: [Way]) -> List<Way> {
  proved require seat.is_in_bounds() and every way in ways { seat.allows(way.play) }
  claim result.is_empty() == ways.is_empty() and every way in result { ways.has(way) }
  claim if any way in ways { leaves_a_safe_play(seat, way.play) } {
    every way in result { leaves_a_safe_play(seat, way.play) }
  }

  careful = ways.filter(way => keeps_a_safe_play(seat, way.play))
  if careful.is_empty() { ways } else { careful }
}

// Those that could earn a star, or the shortest if none could.
fn most_promising_of(ways: [Way]) -> List<Way> {
  claim result.is_empty() == ways.is_empty() and every way in result { ways.has(way) }

  hopeful = ways.filter(way => way.has_hope)
  if not hopeful.is_empty() { return hopeful }
  shortest = ways.min_by(way => way.plays_needed) else return []
  ways.filter(way => way.plays_needed == shortest.plays_needed)
}

// The best plan for ending at this height after this play, even if it would earn no star. It's none
// if the play leaves the height out of reach.
pub fn plan_toward(height: Height, seat: Seat, worths: Grid, play: Play) -> Plan? {
  proved require seat.is_in_bounds() and covers_river(worths, seat) and seat.allows(play)
  spec means = means_of(seat).after(play)
  spec is_in_reach = any plays: List<Play> { means.could_play(plays, height) }
  claim (result is not none) == (is_in_reach and not seat.own.would_tip(play))
  claim if result is some(plan) {
    plan.height == height and means.could_play(plan.plays, height)
  }

  claim if result is some(plan) { 0 <= plan.reach < worths.size }

  if seat.own.would_tip(play) { return none }
  plans = plans_for(means_of(seat).after(play)).filter(plan => plan.height == height)
  plans.max_by(plan => (discounted_worth(plan, worths), -plan.plays.size))
}
