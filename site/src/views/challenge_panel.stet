// The challenge: what it asks, the map, and how each blossoming tree looks from where she stands.
import ../rules/planting
import ../rules/sight
import ../state/own
import ../state/quest
import ../state/visit
import ./orchard_map { OrchardMap }
import ./sharing { CopyLink }
import ./tree_list { TreeList }

live trees = quest.current.trees
live visible_count = @trees.count(tree => sight.is_visible(visit.spot, tree))

pub view ChallengePanel() {
  <section class="stack" tabindex="-1">
    <hgroup>
      <div class="row">
        <h2>
          if own.is_set { "Your challenge" } else { "Challenge {quest.number}" }
        </h2>
        <span id="solved" class="badge end">"{quest.solved_count} solved"</span>
      </div>
      <p id="task" aria-live="polite">
        match quest.outcome {
          :open if not quest.hints.is_empty() => "{hint_text()}"
          :open
            if quest.new_letter is some(
              letter
            ) => "The new tree is {letter}. Find a spot from which all {@trees.size} pink trees are visible."
          :open => "Find a spot from which all {@trees.size} pink trees are visible. Pick a spot on the map to walk there."
          :solved => <strong>
            "You found a spot where no trunk hides any of the {@trees.size} pink trees!"
          </strong>
          :shown if own.is_set => "You were shown a spot for this one."
          :shown => "You were shown a spot for this one. The next is yours to find."
        }
      </p>
    </hgroup>
    <OrchardMap/>
    <div class="row">
      <strong id="in-sight" role="status">"{@visible_count} of {@trees.size} visible"</strong>
      if quest.outcome == :open {
        <button class="small" disabled={not quest.has_more_hints} on.click={quest.take_hint()}>
          "Hint"
        </button>
        <button class="small" on.click={quest.show_answer()}>"Show me"</button>
        <button
          class="small"
          disabled={visit.spot == quest.current.start}
          on.click={visit.walk_to(quest.current.start)}
        >
          "Back to start"
        </button>
      } else {
        if quest.offers_one_more {
          <button id="one-more" class="small" on.click={add_one_more_tree()}>
            "One more tree"
          </button>
        }
        if not own.is_set {
          <button class="small primary" on.click={quest.begin_next()}>"Next challenge"</button>
        }
      }
    </div>
    <div class="row">
      if own.current is some(set) { <CopyLink set={set}/> }
      <button class="small" on.click={begin_planting()}>"Plant your own"</button>
      if own.is_set {
        <button class="small" on.click={quest.go_back_to_numbered()}>
          "Back to challenge {quest.number}"
        </button>
      }
    </div>
    if quest.outcome == :open
        and not planting.is_on_map(quest.current.start, quest.current.answer) {
      <p id="beyond" class="muted">
        "The answers lie beyond the map. Walk past its edge with the keys, or down an avenue, and it follows you."
      </p>
    }
    <TreeList from={visit.spot} trees={@trees}/>
  </section>
}

fn hint_text() -> Text {
  factors = quest.hints.map(factor => "{factor}").join(" or ")
  "Skip the dark squares. From each, some pink tree's two offsets share a factor of {factors}."
}

fn add_one_more_tree() {
  quest.add_one_more_tree()
  Window.focus("map")
}

fn begin_planting() {
  quest.begin_planting()
  Window.focus("map")
  Window.scroll("side", 0, 0)
}
