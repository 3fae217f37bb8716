// The dialog that explains the orchard, lists the keys, and lets the visitor start over.
import widgets/dialog
import widgets/shortcuts
import ../state/notebook
import ../state/quest
import ../state/visit
import ./commands

pub view Help(on.close) {
  action start_over() {
    skip if running

    detail = "This clears your chart and your challenges, and takes you back to the gate."
    if not await dialog.confirm(
      "Start over?",
      detail: detail,
      accept: "Clear it all",
      is_destructive: true,
    ) {
      return
    }

    visit.start_over()
    notebook.start_over()
    quest.start_over()
    await on.close()
  }

  <dialog.Dialog aria-label="How the orchard works" on.close={on.close()}>
    <div class="stack">
      <h2 tabindex="-1" autofocus>"How the orchard works"</h2>
      <p>
        "An almond tree grows on every spot of an endless square grid, apart from the spot where you stand. "
        "Drag to turn, scroll or pinch to zoom, and walk by the map. Its arrow buttons step past its edge, and it follows you."
      </p>
      <p>
        <strong>"Hidden trees. "</strong>
        "The tree 4 rows across and 10 along is exactly behind the one 2 across and 5 along. "
        "A tree is visible only when its two offsets share no factor above one. About 61% of the trees are visible."
      </p>
      <p>
        <strong>"Avenues. "</strong>
        "Wherever trees line up, a clear lane opens on each side of them. The line of those two is named 2/5, "
        "as are its three mirror images. The simpler the fraction, the wider the avenue."
      </p>
      <p>
        <strong>"Your own challenge. "</strong>
        "Under the map, you can plant pink trees of your own and send them to a friend. Some patterns can't be seen from anywhere. "
        "When a challenge is over, stand on an answer and ask for one more tree to make it harder."
      </p>
      <details>
        <summary>"Keys"</summary>
        <shortcuts.Sheet commands={commands.listed}/>
      </details>
      <div class="row">
        <button class="ghost" on.click={start_over()}>"Start over"</button>
        <button class="primary end" on.click={on.close()}>"Back to the orchard"</button>
      </div>
    </div>
  </dialog.Dialog>
}
