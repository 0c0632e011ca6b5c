// The drawing of one half of the bridge: its tower, girders, counterweights, builder and flag.
import ./cards { Card }
import ./frame { Frame, Point, facing, jib_half_depth, jib_y, mast_half_width, mast_y, y_of }
import ./game { Seat, Side }
import ./half { Half, Play, Signal, Tip, highest_height, lowest_height }
import ./layout { is_furled, lay_out_preview, weights_at }
import ./outlines { flying_flag, furled_flag, warning_sign }
import ./shapes { Girder, WeightTag }

// The weights are drawn apart, so that the scene can paint them last.
pub view HalfWithoutWeights(frame: Frame, side: Side, half: Half) {
  <g class="half side-{side.name}">
    <HeightMarks x={frame.x(side, 0)} from={lowest_height} to={half.bank - 1}/>
    <Structure frame={frame} side={side} half={half}>
      for i, stage in half.stages() key i {
        if stage.play.use == :build {
          <g class="span">
            <Span frame={frame} side={side} from={stage.from} card={stage.play.card}/>
          </g>
        }
      }
      <Worker frame={frame} side={side} tip={half.tip}/>
      <Tower frame={frame} side={side} bank={half.bank}/>
      if half.flag() is some(height) {
        <Flag frame={frame} side={side} half={half} height={height}/>
      }
    </Structure>
  </g>
}

pub view Weights(frame: Frame, side: Side, half: Half) {
  <g class="half side-{side.name}">
    <Structure frame={frame} side={side} half={half}>
      points = weights_at(frame, side, half)
      for i, piece in half.pieces key i {
        <g class={if piece.play.use == :build { "span" } else { "counterweight" }}>
          <WeightTag at={points[i]} weight={piece.play.card.weight}/>
        </g>
      }
    </Structure>
  </g>
}

// What's drawn in this falls with the tower.
view Structure(frame: Frame, side: Side, half: Half, children: view()) {
  live foot = frame.point(side, 0, half.bank)
  live falls_clockwise = (half.tip.load > 0) == (side == :you)

  <g
    class="structure"
    class.falls-right={half.is_tipped() and @falls_clockwise}
    class.falls-left={half.is_tipped() and not @falls_clockwise}
    class.leans-back={half.tip.load < 0}
    style.transform-origin="{@foot.x}px {@foot.y}px"
  >
    children()
  </g>
}

// Shows, faintly, both places where the card could go, and the flag that either play would raise.
// A play that would tip the tower is shown boldly instead, in red and with a warning sign.
pub view Preview(frame: Frame, seat: Seat, card: Card, signal: Signal) {
  live build = Play { card, use: :build, signal }
  live hang = Play { card, use: :hang, signal }
  live flag = seat.own.tip.flag_of(@hang)
  live places = lay_out_preview(frame, seat, card, @flag)

  <g class="preview side-you">
    if @places.girder is some(girder) {
      <Trial tips={seat.own.would_tip(@build)} sign={girder.sign}>
        <g class="span">
          <Span frame={frame} side={:you} from={seat.own.tip} card={card}/>
          <WeightTag at={girder.weight} weight={card.weight}/>
        </g>
      </Trial>
    }
    <Trial tips={seat.own.would_tip(@hang)} sign={@places.counterweight.sign}>
      <g class="counterweight">
        <WeightTag at={@places.counterweight.weight} weight={card.weight}/>
      </g>
    </Trial>
    if @flag is some(height) {
      <g class="faint"><Flag frame={frame} side={:you} half={seat.own} height={height}/></g>
    }
  </g>
}

view Trial(tips: Bool, sign: Point, children: view()) {
  <g class={if tips { "dangerous" } else { "faint" }}>
    children()
    if tips {
      <g class="warning-sign" transform="translate({sign.x} {sign.y})">
        <path d={warning_sign.path} stroke-width={warning_sign.stroke_width}/>
        <text y="3">"!"</text>
      </g>
    }
  </g>
}

view Tower(frame: Frame, side: Side, bank: Int) {
  live x = frame.x(side, 0)
  live jib_end = frame.x(side, -4) - 12.0 * facing(side)
  live foot_y = y_of(bank) + 13.0

  <line class="cable" x1={@x} y1={mast_y} x2={@jib_end} y2={jib_y - jib_half_depth}/>
  <path class="steel" d="M{@x} {jib_y - jib_half_depth}H{@jib_end}v{2.0 * jib_half_depth}H{@x}Z"/>
  for hook in 1..=4 {
    <text class="mark" x={frame.x(side, -hook)} y={jib_y}>"{hook}"</text>
  }
  <path
    class="steel mast"
    d="M{@x} {mast_y - 6.0}l9 22L{@x + mast_half_width} {@foot_y}H{@x - mast_half_width}L{@x - 9.0} {mast_y + 16.0}Z"
  />
  <path class="lattice" d="M{@x - 9.0} 36l18 15l-18 15l18 15l-18 15h18l-18-15l18-15l-18-15l18-15Z"/>
  <HeightMarks x={@x} from={bank} to={highest_height}/>
}

view HeightMarks(x: F64, from: Int, to: Int) {
  for height in from..=to {
    <text class="mark" x={x} y={y_of(height)}>"{height}"</text>
  }
}

view Span(frame: Frame, side: Side, from: Tip, card: Card) {
  live to = from.after(Play { card, use: :build })
  live end = frame.point(side, @to.reach, @to.height)

  <line class="cable" x1={frame.x(side, 0)} y1={mast_y} x2={@end.x} y2={@end.y}/>
  <Girder from={frame.point(side, from.reach, from.height)} to={@end} card={card}/>
}

view Flag(frame: Frame, side: Side, half: Half, height: Int) {
  <g class="flag" style.translate="{frame.x(side, 0)}px {y_of(height)}px">
    if is_furled(frame, side, half, height) {
      <path class="cloth furled" d={furled_flag.path} stroke-width={furled_flag.stroke_width}/>
      <text y="-1">"{height}"</text>
    } else {
      <path
        class="cloth"
        transform="scale({facing(side)} 1)"
        d={flying_flag.path}
        stroke-width={flying_flag.stroke_width}
      />
      <text x={-27.0 * facing(side)}>"{height}"</text>
    }
  </g>
}

// The dashed line that carries a flag's height out over the river.
pub view Sightline(frame: Frame, side: Side, height: Int) {
  <line
    class="sightline side-{side.name}"
    style.translate="{frame.x(side, 0)}px {y_of(height)}px"
    x2={frame.x(side, frame.span * 2 / 3) - frame.x(side, 0)}
    y1={facing(side) * 1.5}
    y2={facing(side) * 1.5}
  />
}

view Worker(frame: Frame, side: Side, tip: Tip) {
  // Until there's a girder to stand on, the worker waits behind the tower.
  live setback = if tip.reach == 0 { 24.0 } else { 7.0 }
  live x = frame.x(side, tip.reach) - @setback * facing(side)

  <g class="worker" style.translate="{@x}px {y_of(tip.height)}px">
    <g transform="scale({facing(side)} 1)">
      <path class="legs" d="M-3 0V-10M3 0V-10"/>
      <rect class="steel" x="-5.5" y="-21" width="11" height="13" rx="3"/>
      <circle class="face" cy="-25" r="5"/>
      <path class="hat" d="M-6-26a6 6.5 0 0 1 12 0h3v1.5H-6Z"/>
    </g>
  </g>
}
