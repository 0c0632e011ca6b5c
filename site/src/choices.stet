// The two things that can be done with the card that's picked up, and what each would lead to.
import ./game { Misfit, Seat, misfit }
import ./half { Play, Use }
import ./session
import ./words { number, term }

pub view Choices() {
  <div class="choices side-you">
    <Choice use={:build} title="Build it" summary="Extend your half toward Wren's."/>
    <Choice use={:hang} title="Hang it" summary="Make it a counterweight behind your tower."/>
  </div>
}

view Choice(use: Use, title: Str, summary: Str) {
  live play = session.selected.map(card => Play { card, use })
  live is_allowed = @play is some(play) and session.seat.allows(play)
  live would_tip = @is_allowed and @play is some(play) and session.seat.own.would_tip(play)

  <button
    class="plain choice"
    class.tips={@would_tip}
    aria-label={title}
    aria-describedby="outlook-{use.name}"
    disabled={not @is_allowed or not session.is_your_turn}
    on.click={session.play_selected(use)}
  >
    <b>{title}</b>
    <span id="outlook-{use.name}">
      if @play is some(play) { {outlook(session.seat, play)} } else { {summary} }
    </span>
  </button>
}

table misfit_text(reason: Misfit) -> Str {
  :too_long => "It's longer than the gap."
  :too_high => "It would climb above height 9."
  :too_low  => "It would dip below height 1."
}

fn outlook(seat: Seat, play: Play) -> Text {
  (now, next) = (seat.own.tip, seat.own.tip.after(play))
  if play.use == :build and misfit(play.card, now, seat.gap) is some(reason) {
    return misfit_text(reason)
  }

  sum =
    "Load {number(now.load)} {term(play.card.weight, now.distance_of(play))} = {number(next.load)}"
  if seat.own.would_tip(play) { return "Your tower would tip!\n{sum}" }

  gap = seat.gap - (next.reach - now.reach)
  step = (next.height - seat.other.tip.height).abs()
  match play.use {
    :hang => "Stay at height {now.height}, and flag {now.hint_of(play.card)}.\n{sum}"
    :build if gap > 0 => "End at height {next.height}, with a gap of {gap}.\n{sum}"
    :build if step > 0 => "Join the bridge, with a step of {step}.\n{sum}"
    :build => "Join the bridge, dead level!\n{sum}"
  }
}
