import widgets/tooltips
import ./scene/scene { Scene }

view Page() {
  <main class="dark"><Scene/></main>
  <tooltips.Tooltips/>
}
