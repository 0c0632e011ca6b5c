// The picture of the river, with the bridge as it stands.
import ./bridge { HalfWithoutWeights, Preview, Sightline, Weights }
import ./cards { Card }
import ./drive { plan_drive }
import ./finale { Finale, Van }
import ./frame { Frame, picture_height, water_y, y_of }
import ./game { Game, Side }
import ./half { Signal, highest_height, lowest_height }
import ./scenery { Backdrop, Bank, Water }

// A phone gets a narrower picture in place of a smaller one, so that its numbers stay legible.
fn width_for_window() -> F64 {
  if Window.size().0 <= 700 { 620.0 } else { 1200.0 }
}

var width = width_for_window()

task follow_window {
  loop {
    await Window.wait_for(["resize"])
    @width = width_for_window()
  }
}

pub view Scene(game: Game, selected: Card?, signal: Signal) {
  live frame = Frame { width: @width, span: game.crossing.span }

  <svg
    class="scene at-{game.crossing.name}"
    viewBox="0 0 {@width} {picture_height}"
    role="img"
    aria-label={description(game)}
  >
    <Backdrop width={@width}/>
    for side in Side.all {
      <Bank frame={@frame} side={side} height={game.half(side).bank}/>
    }
    if game.ending() is none {
      <Grid frame={@frame}/>

      // Either line can run past either half's weights, so both go behind both halves.
      for side in Side.all {
        if game.half(side).flag() is some(height) {
          <Sightline frame={@frame} side={side} height={height}/>
        }
      }
    }
    for side in Side.all {
      <HalfWithoutWeights frame={@frame} side={side} half={game.half(side)}/>
    }
    if selected is some(card) {
      <Preview frame={@frame} seat={game.your_seat()} card={card} signal={signal}/>
    }
    <Van drive={plan_drive(@frame, game)} is_driving={game.ending() is some(:graded(_))}/>

    // The weights go over all that's near them, so that the picture always gives the right sum.
    for side in Side.all {
      <Weights frame={@frame} side={side} half={game.half(side)}/>
    }
    <Finale frame={@frame} game={game}/>
    <Water width={@width}/>
    if game.join().gap > 0 and game.ending() is not some(:tipped(_)) {
      <GapMeasure frame={@frame} game={game}/>
    }
  </svg>
}

// There's a dot for each place where a girder could end.
view Grid(frame: Frame) {
  <g class="dots">
    for distance in 1..frame.span {
      for height in lowest_height..=highest_height {
        <circle cx={frame.x(:you, distance)} cy={y_of(height)} r="1.6"/>
      }
    }
  </g>
}

view GapMeasure(frame: Frame, game: Game) {
  live left = frame.x(:you, game.half(:you).tip.reach)
  live right = frame.x(:partner, game.half(:partner).tip.reach)

  <g class="measure">
    <path d="M{@left} {water_y + 7.0}v12m0-6H{@right}m0-6v12"/>
    <text x={(@left + @right) / 2.0} y={water_y + 36.0}>"gap {game.join().gap}"</text>
  </g>
}

fn description(game: Game) -> Text {
  (near, far) = (game.half(:you).tip, game.half(:partner).tip)
  "Your half reaches {near.reach} at height {near.height}. Wren's reaches {far.reach} at height {far.height}."
}
