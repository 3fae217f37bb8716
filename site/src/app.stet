// The Endless Almond Orchard.
import widgets/dialog
import widgets/shortcuts
import widgets/toasts
import widgets/tooltips
import ./state/quest
import ./views/caption { Caption }
import ./views/commands
import ./views/petals { Petals }
import ./views/scene { Scene }
import ./views/side_panel { SidePanel }
import ./views/toolbar { Toolbar }

var keys = shortcuts.Listener()

view Page() {
  <main
    class="light"
    on.keydown={if @keys.press(event, commands.all) is some(command) { commands.run(command) }}
  >
    <div class="stage">
      <Scene/>
      if quest.celebrate.running { <Petals/> }
      <Toolbar/>
      <Caption/>
    </div>
    <SidePanel/>
    <tooltips.Tooltips/>
    <toasts.ToastList/>
    <dialog.ConfirmDialog/>
  </main>
}
