// Where the visitor picks trees for a challenge of her own, and reads the verdict on them.
import ../rules/challenge { letters }
import ../rules/planting { Planting }
import ../rules/verdict { Verdict }
import ../state/nursery
import ../state/switching
import ../state/visit
import ./planting_map { PlantingMap }
import ./steady { AboveMap }
import ./tree_list { TreeList }

pub view PlantingPanel(planted: Planting, judged: Verdict) {
  <section class="stack" tabindex="-1">
    <AboveMap>
      view heading() {
        <h2>"Plant your own"</h2>
        <button class="small end" on.click={cancel()}>"Cancel"</button>
        <button class="small primary" disabled={judged.challenge() is none} on.click={set_it()}>
          "Set it"
        </button>
      }
      <p id="verdict" role="status">
        {judged.in_words()}
        if judged is :too_few { " Pick spots to turn them pink." }
      </p>
    </AboveMap>
    <PlantingMap planted={planted}/>
    if judged is :impossible(factor, _) {
      <p id="why">"{marked_letters(planted)} are marked in gold. {explanation(factor)}"</p>
    } else {
      <p class="muted">
        "Pick a tree again to turn it white. On the map, the arrow keys move and Enter picks."
      </p>
    }
    if planted.start != visit.spot {
      <p class="muted">"You're too near the orchard's edge, so this one starts at the gate."</p>
    }
    <TreeList from={planted.start} trees={planted.trees}/>
  </section>
}

fn set_it() {
  switching.begin_own(nursery.judged?.challenge() else return)
  Window.focus("map")
}

fn cancel() {
  nursery.close()
  Window.focus("map")
}

fn marked_letters(planted: Planting) -> Text {
  var marked = List<Text>()
  for i, tree in planted.trees {
    if nursery.culprits.has(tree) { marked.push(letters[i]) }
  }

  last = marked.pop() else ""
  "{marked.join(", ")} and {last}"
}

fn explanation(factor: Int) -> Text {
  if factor == 2 {
    "A tree is an even or odd number of rows across from you, and even or odd along. That makes four "
      + "kinds, and these are one of each. So wherever you stand, one is even both ways, and can't be seen."
  } else {
    "Count a tree's rows across and along in threes, and each count leaves 0, 1 or 2 over. That makes nine "
      + "kinds, and these are one of each. So wherever you stand, one leaves nothing over, and can't be seen."
  }
}
