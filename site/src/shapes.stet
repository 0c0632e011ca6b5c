// The drawings that the cards and the bridge have in common.
import ./frame { Point }
import ./cards { Card }
import ./outlines { weight_body }

const girder_depth = 12.0

// A girder's weight is set in from its far end, so that it clears the other half's when they meet.
pub const weight_inset = 12.0

// The road runs along the top, from `from` to `to`, and the truss has a bay for each unit of
// length.
pub view Girder(from: Point, to: Point, card: Card) {
  <path
    class="web"
    d="M{from.x} {from.y}L{to.x} {to.y}v{girder_depth}L{from.x} {from.y + girder_depth}Z"
  />
  <polyline class="truss" points={zigzag(from, to, card.length)}/>
  <line class="deck" x1={from.x} y1={from.y} x2={to.x} y2={to.y}/>
}

// Where that girder's weight hangs from. One that's set out past the end hangs level with it.
pub fn girder_hook(from: Point, to: Point, inset: F64 = weight_inset) -> Point {
  share = inset / (to.x - from.x).abs()
  Point { x: to.toward(from, share).x, y: to.toward(from, max(0.0, share)).y + girder_depth }
}

fn zigzag(from: Point, to: Point, bays: Int) -> Text {
  var points = ""
  for i in 0..=2 * bays {
    point = from.toward(to, F64(i) / F64(2 * bays))
    points.add("{point.x},{point.y + girder_depth * F64(i % 2)} ")
  }

  points
}

// The point is the top of the weight's ring.
pub view WeightTag(at: Point, weight: Int) {
  <g class="weight" transform="translate({at.x} {at.y})">
    <circle cy="3.5" r="3"/>
    <path d={weight_body.path} stroke-width={weight_body.stroke_width}/>
    <text y="19.5">"{weight}"</text>
  </g>
}
