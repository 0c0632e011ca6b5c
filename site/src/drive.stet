// The path of the post van, which tries the bridge when a game ends.
import ./frame { Frame, Point, facing }
import ./game { Game, Side }

// This is half of the distance between the van's wheels.
pub const axle_offset = 13.0

// `road` runs from left to right, and the van drives along it from `start` to `stop`.
pub data Drive { road: List<Point>, start: F64, stop: F64 }

// The van crosses any bridge that earned a star, and otherwise pulls up short of your tip.
pub fn plan_drive(frame: Frame, game: Game) -> Drive {
  start = frame.x(:you, -3)
  stop = match game.ending() {
    some(:graded(join)) if join.grade() != :missed => frame.x(:partner, -4)
    some(:graded(_)) => frame.x(:you, game.half(:you).tip.reach) - 3.2 * axle_offset
    some(:tipped(_)) | none => start
  }

  (near, far) = (road_on(frame, game, :you), road_on(frame, game, :partner).reversed())
  middle = near[near.size - 1].toward(far[0], 0.5)
  leap = 26.0 * F64(game.join().gap) + 9.0 * F64(game.join().step)
  Drive { road: near + [Point { x: middle.x, y: middle.y - leap }] + far, start, stop }
}

// The road from the back of a bank to the tip of its half. It stops a little short, so that a step
// between the tips becomes a steep slope.
fn road_on(frame: Frame, game: Game, side: Side) -> List<Point> {
  half = game.half(side)
  var road: List<Point> = [frame.point(side, -5, half.bank), frame.point(side, 0, half.bank)]
  for stage in half.stages() {
    if stage.play.use == :build {
      road.push(frame.point(side, stage.to.reach, stage.to.height))
    }
  }

  road[road.size - 1].x -= 6.0 * facing(side)
  road
}

// The point of the road that's at this x.
pub fn Drive.point_at(self, x: F64) -> Point {
  next = @road.partition_point(point => point.x < x).clamp(1, @road.size - 1)
  (from, to) = (@road[next - 1], @road[next])
  from.toward(to, (x - from.x) / (to.x - from.x))
}
