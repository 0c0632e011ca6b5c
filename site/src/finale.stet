// The van, the fireworks and the splash.
import math { tau }
import ./drive { Drive, axle_offset }
import ./frame { Frame, facing, water_y, y_of }
import ./game { Game, Side }
import ./half { Half }

const driving_ms = 4500.0

// bridge.css turns a tipped tower through this angle.
const fall_angle = 52.0 / 360.0 * tau

pub view Van(drive: Drive, is_driving: Bool) {
  var elapsed_share = 0.0

  task move {
    restart on is_driving

    @elapsed_share = 0.0
    if not is_driving { return }
    await sleep(700ms)
    if Window.matches_media("(prefers-reduced-motion: reduce)") { @elapsed_share = 1.0 }
    began = await Window.next_frame()
    while @elapsed_share < 1.0 {
      now = await Window.next_frame()
      @elapsed_share = min(1.0, (now - began) / driving_ms)
    }
  }

  <g class="van" transform={placement(drive, @elapsed_share)}>
    <path class="body" d="M-23-7V-28q0-3 3-3H8q3 0 5 3l5 9l5 2V-7Z"/>
    <path class="glass" d="M3-27H9l5 8H3Z"/>
    <path class="letter" d="M-18-25h15v11h-15ZM-18-25l7.5 6l7.5-6"/>
    for x in [-axle_offset, axle_offset] key "{x}" {
      <circle class="wheel" cx={x} cy="-7" r="3.5"/>
    }
  </g>
}

// The van eases away and eases to a stop, and tilts so that both wheels follow the road.
fn placement(drive: Drive, elapsed_share: F64) -> Text {
  eased = elapsed_share * elapsed_share * (3.0 - 2.0 * elapsed_share)
  x = drive.start + (drive.stop - drive.start) * eased
  (back, front) = (drive.point_at(x - axle_offset), drive.point_at(x + axle_offset))
  degrees = ((front.y - back.y) / (front.x - back.x)).atan() * 360.0 / tau
  y = (back.y + front.y) / 2.0
  "translate({x.to_fixed(1)} {y.to_fixed(1)}) rotate({degrees.to_fixed(0)})"
}

pub view Finale(frame: Frame, game: Game) {
  if game.ending() is some(:graded(join)) and join.grade() == :seamless {
    <Fireworks frame={frame}/>
  }
  if game.ending() is some(:tipped(side)) and splash_x(frame, side, game.half(side)) is some(x) {
    <Splash x={x}/>
  }
}

// Where the tip of a falling half strikes the water, if it gets that far.
fn splash_x(frame: Frame, side: Side, half: Half) -> F64? {
  across = F64(half.tip.reach) * frame.unit()
  down = y_of(half.tip.height) - y_of(half.bank)
  depth = water_y - y_of(half.bank)
  if half.tip.load < 0 or across * fall_angle.sin() + down * fall_angle.cos() < depth {
    return none
  }

  frame.x(side, 0) + facing(side) * (across * across + down * down - depth * depth).sqrt()
}

view Fireworks(frame: Frame) {
  for burst in 0..5 {
    <g transform="translate({frame.x(:you, frame.span * (burst + 1) / 6)} {58 + burst * 37 % 60})">
      <g
        class="burst"
        stroke="hsl({burst * 67 + 330} 90% 58%)"
        style.animation-delay="{600 + burst * 730 % 1700}ms"
      >
        for ray in 0..14 {
          <path d="M16 0H32M38 0h4" transform="rotate({ray * 360 / 14})"/>
        }
      </g>
    </g>
  }
}

view Splash(x: F64) {
  <g transform="translate({x} {water_y + 6.0})">
    <g class="splash">
      for jet in -3..=3 { <path d="M0-10V-52M0-66v-3" transform="rotate({jet * 19})"/> }
    </g>
  </g>
}
