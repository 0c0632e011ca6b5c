import widgets/dialog
import ./cards { shuffled_cards }
import ./choices { Choices }
import ./chooser { Chooser }
import ./debrief { recollections }
import ./flags { FlagSetting }
import ./game { Game }
import ./gauges { Gauges }
import ./hand { Hand, PartnersHand }
import ./help { Rules, Welcome }
import ./keys
import ./outcome { Outcome }
import ./progress { Progress }
import ./scene { Scene }
import ./session
import ./sound { MuteButton }
import ./status { Status }
import ./tracker { Tracker }

// The page only looks at Wren's seat, or deals the cards, to rebuild the saved game, to add a play
// to it, and for the debrief, which is empty until the game is over.
claim never uses Game.seat except [
  Game.your_seat,
  Progress.game,
  Progress.add_your_play,
  Progress.add_partners_play,
  recollections,
]

claim never uses shuffled_cards except [Progress.game]

// Nor does it try out a play to see what would be drawn, or how Wren would answer.
claim never uses Progress.add_your_play except [session.play_selected]
claim never uses Progress.add_partners_play except [session.partners_turn]

// The page never tips your tower without asking, whatever another tab does meanwhile.
claim before Progress.add_your_play(progress, play) {
  not progress.game().half(:you).would_tip(play) or dialog.confirm returned true
}

view Page() {
  var is_choosing = false
  var is_reading_rules = false
  live is_new_here = session.current.best_stars.size == 0 and session.game.turns_taken() == 0

  <main class="game dark" on.keydown={keys.press(event)}>
    <header class="masthead">
      <h1>"Meet Over the River"</h1>
      <p>"{session.game.crossing.title} · deal {session.current.deal_number}"</p>
      <nav>
        <button class="small" on.click={@is_choosing = true}>"New game"</button>
        <button class="small" on.click={@is_reading_rules = true}>"Rules"</button>
        <MuteButton/>
      </nav>
    </header>
    <div class="river">
      <Scene game={session.game} selected={session.selected} signal={session.next_signal}/>
      if @is_new_here and session.selected is none {
        <Welcome on.read_rules={@is_reading_rules = true}/>
      }
    </div>
    <Gauges game={session.game}/>
    if session.game.ending() is some(ending) { <Outcome ending={ending}/> } else { <Tabletop/> }
    if @is_choosing { <Chooser on.close={@is_choosing = false}/> }
    if @is_reading_rules { <Rules on.close={@is_reading_rules = false}/> }
    <dialog.ConfirmDialog/>
  </main>
}

view Tabletop() {
  <div class="turn-bar">
    <Status game={session.game} has_lost_save={session.has_lost_save}/>
    <PartnersHand/>
  </div>
  <div class="tabletop">
    <div class="in-hand"><Hand/><FlagSetting/></div>
    <Choices/>
    <Tracker seat={session.seat}/>
  </div>
}
