import ./game { Game }
import ./scene { Scene }

view Page() {
  <main class="game dark">
    <header class="masthead"><h1>"Meet Over the River"</h1></header>
    <Scene game={Game(:millbrook, 1)}/>
  </main>
}
