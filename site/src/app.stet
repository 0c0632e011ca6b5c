import widgets/dialog
import ./choices { Choices }
import ./chooser { Chooser }
import ./gauges { Gauges }
import ./hand { Hand, PartnersHand }
import ./outcome { Outcome }
import ./scene { Scene }
import ./session
import ./status { Status }
import ./tracker { Tracker }

view Page() {
  var is_choosing = false

  <main class="game dark">
    <header class="masthead">
      <h1>"Meet Over the River"</h1>
      <p>"{session.game.crossing.title} · deal {session.current.deal_number}"</p>
      <nav><button class="small" on.click={@is_choosing = true}>"New game"</button></nav>
    </header>
    <Scene game={session.game} selected={session.selected}/>
    <Gauges game={session.game}/>
    if session.game.ending() is some(ending) { <Outcome ending={ending}/> } else { <Tabletop/> }
    if @is_choosing { <Chooser on.close={@is_choosing = false}/> }
    <dialog.ConfirmDialog/>
  </main>
}

view Tabletop() {
  <div class="turn-bar">
    <Status game={session.game}/>
    <PartnersHand/>
  </div>
  <div class="tabletop">
    <Hand/>
    <Choices/>
    <Tracker seat={session.seat}/>
  </div>
}
