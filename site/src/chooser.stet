// The dialog in which to start a game at any crossing.
import widgets/dialog
import ./crossings { Crossing }
import ./outcome { Stars }
import ./progress { DealNumber }
import ./session

pub view Chooser(on.close) {
  var chosen = session.game.crossing
  var deal_number: DealNumber? = none

  fn begin() {
    on.close()
    if @deal_number is some(number) {
      session.start(@chosen, number)
    } else {
      session.deal_afresh(@chosen)
    }
  }

  <dialog.Dialog aria-labelledby="chooser-title" on.close={on.close()}>
    <form on.submit={begin()}>
      // The focus starts here, since in a field a second Enter would deal before you'd been warned.
      <h2 id="chooser-title" tabindex="-1" autofocus>"Choose a crossing"</h2>
      if session.game.turns_taken() > 0 and session.game.ending() is none {
        <p class="warning">"This will end the game that you're playing."</p>
      }
      <div class="crossings" role="radiogroup" aria-labelledby="chooser-title">
        for crossing in Crossing.all {
          <label class="crossing">
            <input
              type="radio"
              name="crossing"
              value={crossing.name}
              checked={@chosen == crossing}
              on.change={@chosen = crossing}
            />
            <span><b>{crossing.title}</b><small>{particulars(crossing)}</small></span>
            <Stars count={session.current.stars_at(crossing)}/>
          </label>
        }
      </div>
      <label>
        "Deal number"
        <input id="deal-number" inputmode="numeric" placeholder="Any" value={edit @deal_number}/>
        <small>"A friend who enters the same number gets the same cards."</small>
      </label>
      <footer>
        <button type="button" on.click={on.close()}>"Cancel"</button>
        <button class="primary">"Deal"</button>
      </footer>
    </form>
  </dialog.Dialog>
}

fn particulars(crossing: Crossing) -> Text {
  banks = "banks at {crossing.your_bank} and {crossing.far_bank}"
  "{crossing.span} wide, {banks}, limits of {crossing.your_limit} and {crossing.far_limit}"
}
