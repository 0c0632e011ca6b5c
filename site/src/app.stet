import widgets/dialog
import ./choices { Choices }
import ./gauges { Gauges }
import ./hand { Hand }
import ./scene { Scene }
import ./session
import ./status { Status }

view Page() {
  <main class="game dark">
    <header class="masthead">
      <h1>"Meet Over the River"</h1>
      <p>"{session.game.crossing.title} · deal {session.current.deal_number}"</p>
    </header>
    <Scene game={session.game} selected={session.selected}/>
    <Gauges game={session.game}/>
    <Status game={session.game}/>
    <div class="tabletop">
      <Hand/>
      <Choices/>
    </div>
    <dialog.ConfirmDialog/>
  </main>
}
