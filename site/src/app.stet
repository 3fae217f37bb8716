// The Endless Almond Orchard.
import widgets/shortcuts
import widgets/tooltips
import ./views/caption { Caption }
import ./views/chart_panel { ChartPanel }
import ./views/commands
import ./views/scene { Scene }
import ./views/toolbar { Toolbar }

var keys = shortcuts.Listener()

view Page() {
  <main
    class="light"
    on.keydown={if @keys.press(event, commands.all) is some(command) { commands.run(command) }}
  >
    <div class="stage">
      <Scene/>
      <Toolbar/>
      <Caption/>
    </div>
    <aside class="stack">
      <h1>"The Endless Almond Orchard"</h1>
      <ChartPanel/>
    </aside>
    <tooltips.Tooltips/>
  </main>
}
