// The map, on which the visitor picks a spot to walk to.
import browser
import ../motion/camera { Camera }
import ../paint/map_picture { MapPicture }
import ../rules/map { map_middle, map_reach, square }
import ../rules/planting { Planting }
import ../state/nursery
import ../state/quest
import ../state/visit
import ./double_press
import ./easel { easel }
import ./map_key { PlantingKey, WalkingKey }
import ./steering
import ./step_buttons { StepButtons }

live map_easel = easel()

live ruled_out = square(visit.middle_shown, map_reach).filter(spot => quest.is_ruled_out(spot))

live shown = if nursery.draft is some(planted) {
  picture_for_planting(planted)
} else {
  picture_for_walking()
}

fn picture_for_walking() -> MapPicture {
  MapPicture {
    middle: visit.middle_shown,
    standing: visit.spot,
    eye: visit.eye,
    pink_trees: quest.current.trees,
    ruled_out: @ruled_out,
  }
}

fn picture_for_planting(planted: Planting) -> MapPicture {
  MapPicture {
    middle: map_middle(planted.start),
    standing: planted.start,
    eye: Camera { spot: planted.start, heading: visit.eye.heading, zoom: visit.eye.zoom },
    pink_trees: planted.trees,
    cursor: nursery.cursor,
    marked: nursery.culprits,
  }
}

fn choose(event: PointerEvent) {
  spot = @shown.spot_at(event.x / event.width, event.y / event.height) else return
  if nursery.is_open { return nursery.pick(spot) }

  // The map may have followed her since the first press, and put another spot under this one.
  if not double_press.repeats_last(event) { visit.walk_to(spot) }
  double_press.note(event)
}

fn press_key(event: KeyEvent) {
  if not nursery.is_open or event.key is not ("Enter" | " ") { return steering.steer(event) }
  if steering.take_key(event) and not event.repeat { nursery.pick(nursery.cursor) }
}

live label = if nursery.is_open {
  "A map to plant. The arrow keys move the cursor, and Enter or Space turns its spot pink or white."
} else {
  "A map of the orchard. The arrow keys step north, south, west and east."
}

pub view OrchardMap() {
  <div class="map">
    <figure>
      // A click is only a shortcut, since the arrows reach every spot too.
      <div role="presentation" on.click={choose(event)}>
        <canvas
          id="map"
          role="application"
          tabindex="0"
          aria-label={@label}
          on.mount={
            await @map_easel.keep_painted(
              element,
              () => @shown,
              (picture, pen) => picture.paint(pen, @map_easel.size.width),
            )
          }
          on.keydown={press_key(event)}
        ></canvas>
      </div>
      if nursery.draft is some(planted) {
        <PlantingKey planted={planted} cursor={nursery.cursor}/>
      } else {
        <WalkingKey/>
      }
    </figure>
    if not nursery.is_open { <StepButtons/> }
  </div>
}
