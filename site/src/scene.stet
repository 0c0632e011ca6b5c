// The picture of the river, with the bridge as it stands.
import ./frame { Frame, picture_height }
import ./game { Game, Side }
import ./scenery { Backdrop, Bank, Water }

// A phone gets a narrower picture in place of a smaller one, so that its numbers stay legible.
fn width_for_window() -> F64 {
  if Window.size().0 <= 700 { 620.0 } else { 1200.0 }
}

var width = width_for_window()

task follow_window {
  loop {
    await Window.wait_for(["resize"])
    @width = width_for_window()
  }
}

pub view Scene(game: Game) {
  live frame = Frame { width: @width, span: game.crossing.span }

  <svg
    class="scene at-{game.crossing.name}"
    viewBox="0 0 {@width} {picture_height}"
    role="img"
    aria-label={description(game)}
  >
    <Backdrop width={@width}/>
    for side in Side.all {
      <Bank frame={@frame} side={side} height={game.half(side).bank}/>
    }
    <Water width={@width}/>
  </svg>
}

fn description(game: Game) -> Text {
  (near, far) = (game.half(:you).tip, game.half(:partner).tip)
  "Your half reaches {near.reach} at height {near.height}. Wren's reaches {far.reach} at height {far.height}."
}
