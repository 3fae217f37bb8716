// The Endless Almond Orchard.
import ./views/scene { Scene }

view Page() {
  <main>
    <div class="stage"><Scene/></div>
  </main>
}
