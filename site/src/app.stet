// The Endless Almond Orchard.
import widgets/dialog
import widgets/toasts
import widgets/tooltips
import ./state/quest
import ./views/caption { Caption }
import ./views/commands
import ./views/petals { Petals }
import ./views/scene { Scene }
import ./views/side_panel { SidePanel }
import ./views/toolbar { Toolbar }

view Page() {
  <main class="light" on.keydown={commands.press(event)}>
    <div class="stage">
      <Scene/>
      if quest.celebrate.running { <Petals/> }
      <Toolbar/>
      <Caption/>
    </div>
    <SidePanel/>
    <tooltips.Tooltips/>
    <toasts.ToastList/>
    <dialog.ConfirmDialog/>
  </main>
}
