// The line under the map, which says what its marks mean.
import ../rules/planting { Planting }
import ../rules/sight { Spot }

pub view WalkingKey() {
  <MapKey>
    <span class="key you">"You"</span>
    <span class="key seen">"Visible"</span>
    <span class="key unseen">"Hidden"</span>
    <span class="key ring">"Hides a pink tree"</span>
  </MapKey>
}

pub view PlantingKey(planted: Planting, cursor: Spot) {
  color = if planted.trees.has(cursor) { "pink" } else { "white" }

  <MapKey>
    <span class="key you">"Start"</span>
    <span id="cursor" class="key cursor" role="status">
      if cursor == planted.start {
        "On the start"
      } else {
        "{planted.start.directions_to(cursor)}: {color}"
      }
    </span>
  </MapKey>
}

view MapKey(children: view()) {
  <figcaption>
    children()
    <span>"↑ North"</span>
  </figcaption>
}
