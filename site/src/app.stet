// The Endless Almond Orchard.
import widgets/dialog
import widgets/toasts
import widgets/tooltips
import ./state/ending
import ./state/notebook
import ./state/numbered
import ./state/own
import ./state/quest
import ./state/visit
import ./views/caption { Caption }
import ./views/commands
import ./views/petals { Petals }
import ./views/remark { Remark }
import ./views/scene { Scene }
import ./views/side_panel { SidePanel }
import ./views/toolbar { Toolbar }

// Starting over can't be undone, so no handler does it until she has said yes.
claim before notebook.start_over() { dialog.confirm returned true }
claim before numbered.start_over() { dialog.confirm returned true }
claim before own.start_over() { dialog.confirm returned true }
claim before quest.start_over() { dialog.confirm returned true }
claim before visit.start_over() { dialog.confirm returned true }

view Page() {
  <main class="light" on.keydown={commands.press(event)}>
    <div class="stage">
      <Scene/>
      if ending.celebrate.running { <Petals/> }
      <Toolbar/>
      <Remark/>
      <Caption/>
    </div>
    <SidePanel/>
    <tooltips.Tooltips/>
    <toasts.ToastList/>
    <dialog.ConfirmDialog/>
  </main>
}
