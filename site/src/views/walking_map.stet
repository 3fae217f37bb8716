// The map on which the visitor picks a spot to walk to.
import ../paint/map_picture { MapPicture }
import ../rules/map { map_reach, square }
import ../state/quest
import ../state/visit
import ./double_press
import ./map_key { WalkingKey }
import ./orchard_map { OrchardMap, Pick }
import ./steering
import ./step_buttons { StepButtons }

live ruled_out = square(visit.middle_shown, map_reach).filter(spot => quest.is_ruled_out(spot))

live picture = MapPicture {
  middle: visit.middle_shown,
  standing: visit.spot,
  eye: visit.eye,
  pink_trees: quest.current.trees,
  purpose: :walking(@ruled_out),
}

fn walk_to(pick: Pick) {
  // The map may have followed her since the first press, and put another spot under this one.
  if not double_press.repeats_last(pick.press) { visit.walk_to(pick.spot) }
  double_press.note(pick.press)
}

pub view WalkingMap() {
  <div class="map">
    <OrchardMap
      shown={() => @picture}
      aria-label="A map of the orchard. The arrow keys step north, south, west and east."
      on.pick={walk_to(value)}
      on.keydown={steering.steer(event)}
    >
      view legend() { <WalkingKey/> }
    </OrchardMap>
    <StepButtons/>
  </div>
}
