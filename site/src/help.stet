// The rules, as a player is told them.
import widgets/dialog
import widgets/shortcuts
import ./keys
import ./outcome { Stars }

// This floats over the empty river until a card is picked up.
pub view Welcome(on.read_rules) {
  <aside class="welcome">
    <h2>"Two builders, and no talking"</h2>
    <p>
      "You build from the left, and Wren from the right. With each card that you play, flag the height where you hope to meet."
    </p>
    <button class="primary small" on.click={on.read_rules()}>"How to play"</button>
  </aside>
}

pub view Rules(on.close) {
  <dialog.Dialog class="rules" aria-labelledby="rules-title" on.close={on.close()}>
    <h2 id="rules-title" tabindex="-1" autofocus>"How to play"</h2>
    <p>
      "You and Wren take turns to play a card and draw another. Neither sees the other's hand, and you get seven turns each at most."
    </p>
    <div class="topics">
      <Topic title="Build a card">
        "It adds its length and its rise to your half. Its weight hangs at its far end, so a weight of 3 that ends 5 from your tower adds 3×5 to your load. It has to fit the gap, and end at a height from 1 to 9."
      </Topic>
      <Topic title="Or hang it">
        "It becomes a counterweight, as far behind your tower as it is long. So a weight of 3 with a length of 4 takes 3×4 off your load. You can't pass, so this is also how you wait."
      </Topic>
      <Topic title="Every play is a hint">
        "Each play flies your flag, to show where you hope to meet. Set it to any height, or let it follow the card: your half's height plus the card's rise. A ▲ marks each height within your reach: you're there, or the cards in your hand could safely get you there."
      </Topic>
      <Topic title="Wren never bluffs">
        "Wren plans around your flag. Its own is where it hopes to meet, and is within its reach. It lowers it when it has no plan for a star, unless it's going along with you. You may still win after a lowered flag. Each tower lists its flags so far, and after the game Wren tells you what it meant."
      </Topic>
      <Topic title="You can insist">
        "Set your flag to a height and turn on Insist, for one play. Wren then plays toward that height and flags it, unless it can't safely get there or was about to end the game. It never closes the gap just to go along."
      </Topic>
      <Topic title="Mind the limit">
        "If a tower's load goes past its limit, forward or backward, it tips and you both lose. Exactly at the limit, it stands."
      </Topic>
      <Grades/>
      <section class="wide-only">
        <h3>"Keys"</h3><shortcuts.Sheet commands={keys.commands}/>
        <p>"Press F and then a number to set your flag, or F twice to have it follow the card."</p>
      </section>
    </div>
    <footer><button class="primary" on.click={on.close()}>"Got it"</button></footer>
  </dialog.Dialog>
}

view Topic(title: Str, children: view()) {
  <section><h3>{title}</h3><p>children()</p></section>
}

view Grades() {
  <section>
    <h3>"The join"</h3>
    <p>
      "The game ends as soon as the gap closes, or when the turns run out. The step is the difference between your heights."
    </p>
    <p><Stars count={3}/>" No gap and no step"</p>
    <p><Stars count={2}/>" No gap, and a step of 1"</p>
    <p><Stars count={1}/>" No gap, and a step of 2"</p>
    <p><Stars count={1}/>" A gap of 1, and a step of 0 or 1"</p>
  </section>
}
