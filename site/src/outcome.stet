// The end of a game: its grade, what Wren was thinking, and what to play next.
import ./crossings { Crossing }
import ./debrief { Recollection, recollections }
import ./game { Ending, Game, Side }
import ./hand { RevealedCard }
import ./session
import ./words { card_text, name_of, number, play_text, whose }

pub view Outcome(ending: Ending) {
  <div class="outcome">
    <section
      class="verdict"
      aria-labelledby="verdict"
      aria-describedby="reason"
      tabindex="-1"
      autofocus
    >
      <div class="row">
        <h2 id="verdict">{headline(ending)}</h2>
        <Stars count={ending.stars()}/>
      </div>
      <p id="reason">{reason(session.game, ending)}</p>
      <NextGames crossing={session.game.crossing} has_crossed={ending.stars() > 0}/>
    </section>
    <Debrief/>
  </div>
}

view NextGames(crossing: Crossing, has_crossed: Bool) {
  live next = if has_crossed { Crossing.all.get(Int(crossing) + 1) } else { none }
  var is_ready = false

  // A double click on the last play mustn't go on to start another game.
  task get_ready {
    await sleep(500ms)
    @is_ready = true
  }

  <div class="row" inert={not @is_ready}>
    if @next is some(next) {
      <button class="primary" on.click={session.deal_afresh(next)}>"On to {next.title}"</button>
    }
    <button class.primary={@next is none} on.click={session.deal_afresh(crossing)}>
      "New deal"
    </button>
    <button on.click={session.start(crossing, session.current.deal_number)}>
      "Same deal again"
    </button>
  </div>
}

pub view Stars(count: Int) {
  <span class="stars" role="img" aria-label="{count} of 3 stars">
    for i in 0..3 {
      if i < count { <span class="earned">"★"</span> } else { <span>"☆"</span> }
    }
  </span>
}

view Debrief() {
  <section class="debrief side-partner">
    <h2>"Now Wren can talk"</h2>
    <ol>
      for i, memory in recollections(session.current) key i {
        <li>"I {play_text(memory.piece.play)}. " <b>{hope_text(memory)}</b></li>
      }
    </ol>
    <div class="held">
      <p>"I was left with:"</p>
      for i, card in session.game.revealed_cards() key i { <RevealedCard card={card}/> }
    </div>
  </section>
}

fn hope_text(memory: Recollection) -> Text {
  flag = memory.piece.flag else return "I lowered my flag, as I had no plan."
  if memory.piece.play.signal == :follow_card { return "My flag of {flag} followed my card." }

  flagged = if memory.went_along {
    "I went along with you. I flagged {flag}"
  } else {
    "I flagged {flag}"
  }

  // Only a save that's been edited by hand has a chosen flag with no plan behind it.
  plan = memory.plan else return "{flagged}."
  if plan.plays.is_empty() { return "{flagged}, and meant to stay put." }
  steps = plan.plays.map(play => "{play.use.name} {card_text(play.card)}")
  "{flagged}, and meant to {steps.join(", then ")}."
}

fn headline(ending: Ending) -> Text {
  match ending {
    :tipped(side) => "{whose(side)} tower tipped"
    :graded(join) => join.grade().title
  }
}

fn reason(game: Game, ending: Ending) -> Text {
  match ending {
    :tipped(side) => {
      half = game.half(side)
      excuse = if side == :partner { " Wren had no safe play left." } else { "" }
      "Its load came to {number(half.tip.load)}, past its limit of ±{half.limit}.{excuse}"
    }
    :graded(join) if join.gap > 0 =>
      "The turns ran out with a gap of {join.gap} and a step of {join.step}."
    :graded(join) if join.step > 0 => {
      closer: Side = if game.turns_taken() % 2 == 1 { :you } else { :partner }
      "{name_of(closer)} closed the gap, with a step of {join.step}."
    }
    :graded(_) => "You met at height {game.half(:you).tip.height}, with no gap and no step."
  }
}
