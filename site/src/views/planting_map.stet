// The map on which the visitor picks trees to turn pink.
import ../motion/camera { Camera }
import ../paint/map_picture { MapPicture }
import ../rules/map { map_middle }
import ../rules/planting { Planting }
import ../state/nursery
import ../state/visit
import ./map_key { PlantingKey }
import ./orchard_map { OrchardMap }
import ./steering

fn press_key(event: KeyEvent) {
  if event.key is not ("Enter" | " ") { return steering.steer(event) }
  if steering.take_key(event) and not event.repeat { nursery.pick(nursery.cursor) }
}

pub view PlantingMap(planted: Planting) {
  live picture = MapPicture {
    middle: map_middle(planted.start),
    standing: planted.start,
    eye: Camera { spot: planted.start, heading: visit.eye.heading, zoom: visit.eye.zoom },
    pink_trees: planted.trees,
    purpose: :planting(nursery.cursor, nursery.culprits),
  }

  <OrchardMap
    shown={() => @picture}
    aria-label="A map to plant. The arrow keys move the cursor, and Enter or Space turns its spot pink or white."
    on.pick={nursery.pick(value.spot)}
    on.keydown={press_key(event)}
  >
    view legend() { <PlantingKey planted={planted} cursor={nursery.cursor}/> }
  </OrchardMap>
}
