// Keeps the map still while the words around it change, so that a pick lands where she aimed it.
import browser
import ../rules/advice { Answers }
import ../rules/sieve { first_hints, most_hints }

// This is the longest that either panel says above the map. Stepping past the edge is the longest
// advice, and naming every hint takes more room than a new tree's letter and the count of trees
// together. A hint replaces both of those, so the 0 here is never said. A verdict on a planting is
// far shorter, and so are the words for a challenge that's over.
const longest_words = Answers.beyond_the_map.in_words(0, first_hints(most_hints), none)

// The words always get the room that the longest would take in this window and font.
pub view AboveMap(heading: view(), children: view()) {
  <hgroup>
    <div class="row">heading()</div>
    <div class="words" data-longest={longest_words}>children()</div>
  </hgroup>
}

// If a panel that's scrolled to its end got shorter, the browser would slide all of it down.
pub view NeverShorter(children: view()) {
  var width = 0.0
  var tallest = 0.0

  fn measure(content: HTMLElement) {
    box = content.get_bounding_client_rect()
    @tallest = if box.width == @width { max(@tallest, box.height) } else { box.height }
    @width = box.width
  }

  <div style.min-height="{@tallest}px">
    <div on.mount={ResizeObserver(_ => measure(element)).observe(element)}>children()</div>
  </div>
}
