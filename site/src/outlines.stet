// The shapes that mustn't cover each other. Each is both drawn and measured from its corners here,
// so the layout follows when one is redrawn.
import ./frame { Point }

pub data Area { left: F64, top: F64, right: F64, bottom: F64 }

pub fn Area.overlaps(self, other: Area) -> Bool {
  @left < other.right and other.left < @right and @top < other.bottom and other.top < @bottom
}

// Where this area falls when its drawing is moved to that point.
pub fn Area.at(self, point: Point) -> Area {
  Area {
    left: point.x + @left,
    top: point.y + @top,
    right: point.x + @right,
    bottom: point.y + @bottom,
  }
}

pub fn Area.mirrored(self) -> Area { Area { ..self, left: -@right, right: -@left } }

// `path` is for SVG. `bounds` takes in the stroke, to the next whole unit.
pub data Outline { path: Text, stroke_width: F64, bounds: Area }

fn outline(stroke_width: F64, corners: [(Int, Int)]) -> Outline {
  xs = corners.map(corner => F64(corner.0)).sorted()
  ys = corners.map(corner => F64(corner.1)).sorted()
  margin = (stroke_width / 2.0).ceil()
  Outline {
    path: "M{corners.map(((x, y)) => "{x} {y}").join("L")}Z",
    stroke_width,
    bounds: Area {
      left: xs[0] - margin,
      top: ys[0] - margin,
      right: xs[xs.size - 1] + margin,
      bottom: ys[ys.size - 1] + margin,
    },
  }
}

// This is measured from the top of the ring that it hangs by.
pub const weight_body = outline(2.0, [(-8, 6), (8, 6), (11, 22), (-11, 22)])

// These are measured from the flag's height on your mast. Wren's flag is a mirror image.
pub const flying_flag = outline(1.5, [(-12, -12), (-52, -12), (-43, 0), (-52, 12), (-12, 12)])
pub const furled_flag = outline(1.5, [(-11, -12), (11, -12), (11, 15), (0, 10), (-11, 15)])

pub const warning_sign = outline(3.0, [(0, -18), (18, 13), (-18, 13)])

test "an outline is drawn through its corners, and measured with its stroke" {
  sign = outline(3.0, [(0, -18), (18, 13), (-16, 13)])
  expect sign.path == "M0 -18L18 13L-16 13Z"
  expect sign.bounds.mirrored().at(Point { x: 100.0, y: 50.0 })
    == Area { left: 80.0, top: 30.0, right: 118.0, bottom: 65.0 }
}
