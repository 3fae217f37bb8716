// The challenge: what it asks, the map, and how each pink tree looks from where she stands.
import ../rules/advice
import ../rules/sight
import ../state/ending
import ../state/numbered
import ../state/one_more
import ../state/quest
import ../state/switching
import ../state/visit
import ./sharing { CopyLink }
import ./steady { AboveMap }
import ./tree_list { TreeList }
import ./walking_map { WalkingMap }

live trees = quest.current.trees
live visible_count = @trees.count(tree => sight.is_visible(visit.spot, tree))
live whereabouts = advice.where_answers_lie(quest.current, visit.middle_shown)

pub view ChallengePanel() {
  <section class="stack" tabindex="-1">
    <AboveMap>
      view heading() {
        <h2>{quest.title}</h2>
        <span id="solved" class="badge end">"{numbered.solved_count} solved"</span>
      }
      <p id="task" aria-live="polite">
        match quest.outcome {
          :open => "{@whereabouts.in_words(@trees.size, quest.hints, one_more.new_letter)}"
          :solved => <strong>
            "You found a spot where no trunk hides any of the {@trees.size} pink trees!"
          </strong>
          :shown => "{quest.kind.once_shown}"
        }
      </p>
    </AboveMap>
    <WalkingMap/>
    <div class="row">
      <strong id="in-sight" role="status">"{@visible_count} of {@trees.size} visible"</strong>
      if quest.outcome == :open {
        <button class="small" disabled={not quest.has_more_hints} on.click={quest.take_hint()}>
          "Hint"
        </button>
        <button class="small" on.click={ending.show_answer()}>"Show me"</button>
        <button
          class="small"
          disabled={visit.spot == quest.current.start}
          on.click={visit.walk_to(quest.current.start)}
        >
          "Back to start"
        </button>
      } else {
        if one_more.is_offered {
          <button id="one-more" class="small" on.click={add_one_more_tree()}>
            "One more tree"
          </button>
        }
        if quest.kind == :numbered {
          <button class="small primary" on.click={switching.begin_next()}>"Next challenge"</button>
        }
      }
    </div>
    <div class="row">
      if quest.kind == :own { <CopyLink set={quest.current}/> }
      <button class="small" on.click={begin_planting()}>"Plant your own"</button>
      if quest.kind == :own {
        <button class="small" on.click={switching.go_back_to_numbered()}>
          "Back to challenge {numbered.number}"
        </button>
      }
    </div>
    <TreeList from={visit.spot} trees={@trees}/>
  </section>
}

fn add_one_more_tree() {
  switching.add_one_more_tree()
  Window.focus("map")
}

fn begin_planting() {
  switching.begin_planting()
  Window.focus("map")
  Window.scroll("side", 0, 0)
}
