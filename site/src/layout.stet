// Where the weights hang in the picture, and where the flags and the warning sign go to keep clear
// of them.
import ./cards { Card }
import ./frame { Frame, Point, jib_half_depth, jib_y, level_height, mast_half_width, y_of }
import ./game { Seat, Side, misfit }
import ./half { Half, Height, Piece, Play, Tip }
import ./outlines { Area, flying_flag, furled_flag, warning_sign, weight_body }
import ./shapes { girder_hook, weight_inset }

// A weight takes up the room of its ring too.
const weight_bounds = Area { ..weight_body.bounds, top: 0.0 }
const weight_width = weight_bounds.right - weight_bounds.left
const weight_height = weight_bounds.bottom

// These leave room for the strokes of the mast and the jib.
const gap_beside_mast = 1.0
const gap_above_jib = 3.0

pub fn weight_area(at: Point) -> Area { weight_bounds.at(at) }

// Counterweights of the same length share a hook, one below another.
fn counterweight_at(frame: Frame, side: Side, length: Int, earlier: [Piece]) -> Point {
  above = earlier.count(piece => piece.distance == -length)
  Point { x: frame.x(side, -length), y: jib_y + jib_half_depth + weight_height * F64(above) }
}

fn girder_weight_at(frame: Frame, side: Side, from: Tip, card: Card, earlier: [Piece]) -> Point {
  to = from.after(Play { card, use: :build })
  end = frame.point(side, to.reach, to.height)

  // On a phone, a short girder's weight moves out to clear the tower and the weights before it.
  girders = earlier.count(piece => piece.play.use == :build)
  clearance = mast_half_width + gap_beside_mast + weight_width * (F64(girders) + 0.5)
  inset = min(weight_inset, (end.x - frame.x(side, 0)).abs() - clearance)
  girder_hook(frame.point(side, from.reach, from.height), end, inset)
}

// There's a point for each of the half's pieces, in order.
pub fn weights_at(frame: Frame, side: Side, half: Half) -> List<Point> {
  var points = List<Point>()
  for i, stage in half.stages() {
    (card, earlier) = (stage.play.card, half.pieces[..i])
    points.push(match stage.play.use {
      :build => girder_weight_at(frame, side, stage.from, card, earlier)
      :hang => counterweight_at(frame, side, card.length, earlier)
    })
  }

  points
}

fn flying_area(frame: Frame, side: Side, height: Int) -> Area {
  bounds = if side == :you { flying_flag.bounds } else { flying_flag.bounds.mirrored() }
  bounds.at(frame.point(side, 0, height))
}

// A flag flies behind its tower, unless the counterweights there, or the next one to be hung, would
// hide it. Then it's furled on the mast, where no weight ever hangs.
pub fn is_furled(frame: Frame, side: Side, half: Half, height: Int) -> Bool {
  flag = flying_area(frame, side, height)
  [1, 2, 3, 4].any(length => {
    next = weight_area(counterweight_at(frame, side, length, half.pieces))
    next.bottom > y_of(height) and Area { ..next, top: jib_y }.overlaps(flag)
  })
}

pub fn flag_area(frame: Frame, side: Side, half: Half, height: Int) -> Area {
  if is_furled(frame, side, half, height) {
    furled_flag.bounds.at(frame.point(side, 0, height))
  } else {
    flying_area(frame, side, height)
  }
}

// What a half's weights and flag take up.
fn areas_of(frame: Frame, side: Side, half: Half) -> List<Area> {
  var areas = weights_at(frame, side, half).map(weight_area)
  if half.flag() is some(height) { areas.push(flag_area(frame, side, half, height)) }
  areas
}

// The sign rises from where it's wanted until it's clear. There's always room above the jibs.
fn sign_at(wanted: Point, taken: [Area]) -> Point {
  var at = wanted
  while at.y > jib_y + level_height {
    sign = warning_sign.bounds.at(at)
    if not taken.any(area => area.overlaps(sign)) { return at }
    at.y -= level_height
  }

  Point { ..wanted, y: jib_y - jib_half_depth - gap_above_jib - warning_sign.bounds.bottom }
}

// Where a card's weight would hang, and where the sign goes if that would tip the tower.
pub data TrialLayout { weight: Point, sign: Point }

// `girder` is none if the card can't be built.
pub data PreviewLayout { girder: TrialLayout?, counterweight: TrialLayout }

// Lays out both of your plays of this card, around the flag that either would fly.
pub fn lay_out_preview(frame: Frame, seat: Seat, card: Card, flag: Height?) -> PreviewLayout {
  var taken = areas_of(frame, :you, seat.own) + areas_of(frame, :partner, seat.other)
  if flag is some(height) { taken.push(flag_area(frame, :you, seat.own, height)) }

  // A counterweight's sign is wanted two places further down its hook.
  hook = counterweight_at(frame, :you, card.length, seat.own.pieces)
  counterweight = lay_out_trial(hook, Point { ..hook, y: hook.y + 2.0 * weight_height }, taken)
  if misfit(card, seat.own.tip, seat.gap) is not none {
    return PreviewLayout { girder: none, counterweight }
  }

  // A girder's sign is wanted one level above its end.
  end = seat.own.tip.after(Play { card, use: :build })
  weight = girder_weight_at(frame, :you, seat.own.tip, card, seat.own.pieces)
  girder = lay_out_trial(weight, frame.point(:you, end.reach, end.height + 1), taken)
  PreviewLayout { girder, counterweight }
}

fn lay_out_trial(weight: Point, wanted_sign: Point, taken: [Area]) -> TrialLayout {
  TrialLayout { weight, sign: sign_at(wanted_sign, taken + [weight_area(weight)]) }
}
