// How each pink tree looks from a spot. Pressing one turns the visitor to face it.
import ../rules/challenge { letters }
import ../rules/sight { Spot }
import ../state/visit

pub view TreeList(from: Spot, trees: [Spot]) {
  <ul>
    for i, tree in trees key i {
      <TreeRow letter={letters[i]} from={from} tree={tree}/>
    }
  </ul>
}

view TreeRow(letter: Str, from: Spot, tree: Spot) {
  <li>
    <button
      class="plain"
      class.seen={sight.is_visible(from, tree)}
      disabled={tree == visit.spot}
      on.click={visit.face(tree)}
    >
      <b>{letter}</b>
      <span>
        {from.directions_to(tree)}
        <small>{sight.visibility_in_words(from, tree)}</small>
      </span>
    </button>
  </li>
}
