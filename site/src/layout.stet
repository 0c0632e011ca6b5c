// Where the weights hang in the picture, and where the flags and the warning sign go to keep clear
// of them.
import ./cards { Card }
import ./frame { Frame, Point, facing, jib_y, level_height, y_of }
import ./game { Side }
import ./half { Half, Piece, Tip, Play }
import ./shapes { girder_hook, weight_inset }

const weight_height = 23.0

// These are the bounds of the drawings in shapes.stet and bridge.stet, with their outlines.
pub data Area { left: F64, top: F64, right: F64, bottom: F64 }

pub fn Area.overlaps(self, other: Area) -> Bool {
  @left < other.right and other.left < @right and @top < other.bottom and other.top < @bottom
}

fn area_around(at: Point, half_width: F64, above: F64, below: F64) -> Area {
  Area {
    left: at.x - half_width,
    top: at.y - above,
    right: at.x + half_width,
    bottom: at.y + below,
  }
}

pub fn weight_area(at: Point) -> Area { area_around(at, 12.0, 0.0, weight_height) }

// Counterweights of the same length share a hook, one below another.
pub fn counterweight_at(frame: Frame, side: Side, length: Int, earlier: [Piece]) -> Point {
  above = earlier.count(piece => piece.distance == -length)
  Point { x: frame.x(side, -length), y: jib_y + 7.0 + weight_height * F64(above) }
}

pub fn girder_weight_at(
  frame: Frame,
  side: Side,
  from: Tip,
  card: Card,
  earlier: [Piece],
) -> Point {
  to = from.after(Play { card, use: :build })
  end = frame.point(side, to.reach, to.height)

  // On a phone, a short girder's weight moves out to clear the tower and the weights before it.
  clearance = 26.0 + 24.0 * F64(earlier.count(piece => piece.play.use == :build))
  inset = min(weight_inset, (end.x - frame.x(side, 0)).abs() - clearance)
  girder_hook(frame.point(side, from.reach, from.height), end, inset)
}

// There's a point for each of the half's pieces, in order.
pub fn weights_at(frame: Frame, side: Side, half: Half) -> List<Point> {
  var points = List<Point>()
  for i, stage in half.stages() {
    (card, earlier) = (stage.play.card, half.pieces[..i])
    points.push(match stage.play.use {
      :build => girder_weight_at(frame, side, stage.from, card, earlier)
      :hang => counterweight_at(frame, side, card.length, earlier)
    })
  }

  points
}

fn flying_area(frame: Frame, side: Side, height: Int) -> Area {
  area_around(
    Point { x: frame.x(side, 0) - 32.0 * facing(side), y: y_of(height) },
    21.0,
    13.0,
    13.0,
  )
}

// A flag flies behind its tower, unless the counterweights there, or the next one to be hung, would
// hide it. Then it's furled on the mast, where no weight ever hangs.
pub fn is_furled(frame: Frame, side: Side, half: Half, height: Int) -> Bool {
  flag = flying_area(frame, side, height)
  [1, 2, 3, 4].any(length => {
    next = weight_area(counterweight_at(frame, side, length, half.pieces))
    next.bottom > y_of(height) and Area { ..next, top: jib_y }.overlaps(flag)
  })
}

pub fn flag_area(frame: Frame, side: Side, half: Half, height: Int) -> Area {
  if is_furled(frame, side, half, height) {
    area_around(frame.point(side, 0, height), 12.0, 13.0, 16.0)
  } else {
    flying_area(frame, side, height)
  }
}

// What a half's weights and flag take up.
pub fn areas_of(frame: Frame, side: Side, half: Half) -> List<Area> {
  var areas = weights_at(frame, side, half).map(weight_area)
  if half.flag() is some(height) { areas.push(flag_area(frame, side, half, height)) }
  areas
}

// The sign rises from where it's wanted until it's clear. There's always room above the jibs.
pub fn sign_at(wanted: Point, taken: [Area]) -> Point {
  var at = wanted
  while at.y > jib_y + level_height {
    sign = area_around(at, 20.0, 20.0, 15.0)
    if not taken.any(area => area.overlaps(sign)) { return at }
    at.y -= level_height
  }

  Point { ..wanted, y: jib_y - 25.0 }
}
