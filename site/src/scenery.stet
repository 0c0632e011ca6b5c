// The land, sky and water around the bridge. Each crossing's colors are in scene.css.
import ./frame { Frame, facing, picture_height, water_y, y_of }
import ./game { Side }

// The hills are drawn this wide, and squeezed to fit a narrower picture.
const hills_width = 1200.0

pub view Backdrop(width: F64) {
  <defs>
    <linearGradient id="sky" x1="0" y1="0" x2="0" y2="1">
      <stop class="sky-top" offset="0"/>
      <stop class="sky-bottom" offset="0.8"/>
    </linearGradient>
  </defs>
  <rect width={width} height={picture_height} fill="url(#sky)"/>
  <g class="specks">
    for i in 0..44 {
      <circle
        cx={F64(i * 277 % 997) / 997.0 * width}
        cy={8 + i * i * 37 % 241}
        r={0.8 + F64(i % 3) * 0.4}
      />
    }
  </g>
  <g class="sun" transform="translate({width * 0.58} 70)">
    <circle r="52" opacity="0.14"/>
    <circle r="38" opacity="0.22"/>
    <circle r="26"/>
  </g>
  <Cloud x={width * 0.33} y={66.0} scale={1.0}/>
  <Cloud x={width * 0.64} y={100.0} scale={0.7}/>
  <g transform="scale({width / hills_width} 1)">
    <path
      class="far-hills"
      d="M0 190Q90 130 190 185T380 235Q470 225 560 290Q620 310 700 262T880 222Q980 140 1070 170T1200 160V380H0Z"
    />
    <path
      class="near-hills"
      d="M0 250Q140 225 280 280T560 352H660Q780 340 900 290T1200 245V380H0Z"
    />
    <path class="far-water" d="M560 350H660Q720 362 1000 373H200Q500 362 560 350Z"/>
  </g>
}

view Cloud(x: F64, y: F64, scale: F64) {
  <g transform="translate({x} {y}) scale({scale})">
    <path
      class="cloud"
      d="M0 0a13 13 0 0 1 6-25a22 22 0 0 1 42-7a16 16 0 0 1 26 10a11 11 0 0 1 2 22Z"
    />
  </g>
}

// A bank is drawn with its tower at x = 0 and the river to the right, and mirrored for the far
// side.
pub view Bank(frame: Frame, side: Side, height: Int) {
  live back = frame.x(:you, 0)
  live depth = picture_height - y_of(height)

  <g transform="translate({frame.x(side, 0)} {y_of(height)}) scale({facing(side)} 1)">
    <Tree x={-@back * 0.9} scale={1.0}/>
    <Tree x={-@back * 0.76} scale={0.7}/>
    if side == :partner {
      <Cottage x={-@back * 0.52}/>
    } else {
      <Tree x={-@back * 0.3} scale={0.55}/>
    }
    <path class="earth" d="M{-@back} 0H0V{@depth}H{-@back}Z"/>
    for layer in 1..8 {
      <path
        class="stratum"
        d="M{-@back} {layer * 34}q{@back * 0.25} {layer % 3 * 9 - 10} {@back * 0.5} 2t{@back * 0.5} -2"
      />
    }
    <rect class="turf" x={-@back} width={@back} height="13"/>
    <rect class="road" x={-@back} y="-2" width={@back} height="5"/>
    <path class="pier" d="M-15 0H15L22 {@depth}H-22Z"/>
  </g>
}

view Tree(x: F64, scale: F64) {
  <g transform="translate({x} 0) scale({scale})">
    <rect class="earth" x="-2.5" y="-14" width="5" height="14"/>
    <path class="leaves" d="M0-62L12-40H7L17-24H11L21-10H-21L-11-24H-17L-7-40H-12Z"/>
  </g>
}

view Cottage(x: F64) {
  <g transform="translate({x} 0)">
    <rect class="wall" x="-19" y="-24" width="38" height="24"/>
    <path class="roof" d="M-24-23L0-42L9-35V-42H15V-30L24-23Z"/>
    <rect class="roof" x="4" y="-16" width="9" height="16"/>
    <rect class="window" x="-13" y="-17" width="10" height="9"/>
  </g>
}

// The water is drawn last, so that a falling bridge goes under it.
pub view Water(width: F64) {
  <rect class="water" y={water_y} width={width} height={picture_height - water_y}/>
  <g class="ripples">
    for i in 0..16 {
      <path d="M{F64(i) / 16.0 * width} {water_y + F64(8 + i * 13 % 35)}q6-4 12 0t12 0"/>
    }
  </g>
}
