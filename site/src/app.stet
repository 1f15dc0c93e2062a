import widgets/tooltips
import ./scene/hand
import ./scene/scene { Scene }

view Page() {
  <main class="dark" on.keydown.escape={hand.let_go()}>
    <Scene/>
    <tooltips.Tooltips/>
  </main>
}
