// The map, on which the visitor picks a spot to walk to.
import browser
import icons { Icon }
import ../motion/camera { Camera }
import ../paint/map_picture { MapPicture }
import ../rules/map { map_middle, map_reach, square }
import ../rules/planting { Planting }
import ../rules/sight { Spot }
import ../state/nursery
import ../state/quest
import ../state/visit
import ./commands { Command }
import ./easel { easel }

// The presses of a double click or tap are within this many milliseconds and pixels of each other.
// That's less than a square, so a quick pick of the next one still counts.
const double_press_time = 500.0
const double_press_slip = 16.0

data Press { x: F64, y: F64, time: F64, walked_to: Spot }

live map_easel = easel()
var last_press: Press? = none

live ruled_out = square(visit.middle_shown, map_reach).filter(spot => quest.is_ruled_out(spot))

live shown = if nursery.draft is some(planted) {
  picture_for_planting(planted)
} else {
  picture_for_walking()
}

fn picture_for_walking() -> MapPicture {
  MapPicture {
    middle: visit.middle_shown,
    standing: visit.spot,
    eye: visit.eye,
    pink_trees: quest.current.trees,
    ruled_out: @ruled_out,
  }
}

fn picture_for_planting(planted: Planting) -> MapPicture {
  MapPicture {
    middle: map_middle(planted.start),
    standing: planted.start,
    eye: Camera { spot: planted.start, heading: visit.eye.heading, zoom: visit.eye.zoom },
    pink_trees: planted.trees,
    cursor: nursery.cursor,
    marked: nursery.culprits,
  }
}

fn choose(event: PointerEvent) {
  spot = @shown.spot_at(event.x / event.width, event.y / event.height) else return
  if nursery.is_open { return nursery.pick(spot) }

  // The map may have followed her since the first press, and put another spot under this one.
  if not repeats_last_press(event) { visit.walk_to(spot) }
  @last_press = Press { x: event.x, y: event.y, time: event.time_stamp, walked_to: visit.spot }
}

// The browser's count allows for someone who has set a slower double click, but may leave out taps.
fn repeats_last_press(event: PointerEvent) -> Bool {
  last = @last_press else return false
  (event.click_count > 1 or event.time_stamp - last.time <= double_press_time)
    and (event.x - last.x).hypot(event.y - last.y) <= double_press_slip
    and last.walked_to == visit.spot
}

table step_for(key: Str) -> Command? {
  "ArrowUp"    => :north
  "ArrowDown"  => :south
  "ArrowLeft"  => :west
  "ArrowRight" => :east
  else         => none
}

// While the map has the focus, the arrows go the way that they point on it.
fn steer(event: KeyEvent) {
  if event.alt or event.ctrl or event.meta { return }
  if nursery.is_open and event.key is "Enter" | " " {
    if not event.repeat { nursery.pick(nursery.cursor) }
  } else {
    commands.run_by_key(step_for(event.key) else return, event)
  }

  event.prevent_default()
  event.stop_propagation()
}

live label = if nursery.is_open {
  "A map to plant. The arrow keys move the cursor, and Enter or Space turns its spot pink or white."
} else {
  "A map of the orchard. The arrow keys step north, south, west and east."
}

pub view OrchardMap() {
  <div class="map">
    <figure>
      // A click is only a shortcut, since the arrows reach every spot too.
      <div role="presentation" on.click={choose(event)}>
        <canvas
          id="map"
          role="application"
          tabindex="0"
          aria-label={@label}
          on.mount={
            await @map_easel.keep_painted(
              element,
              () => @shown,
              (picture, pen) => picture.paint(pen, @map_easel.size.width),
            )
          }
          on.keydown={steer(event)}
        ></canvas>
      </div>
      <figcaption>
        if nursery.draft is some(planted) {
          color = if planted.trees.has(nursery.cursor) { "pink" } else { "white" }
          <span class="key you">"Start"</span>
          <span id="cursor" class="key cursor" role="status">
            if nursery.cursor == planted.start {
              "On the start"
            } else {
              "{planted.start.directions_to(nursery.cursor)}: {color}"
            }
          </span>
        } else {
          <span class="key you">"You"</span>
          <span class="key seen">"Visible"</span>
          <span class="key unseen">"Hidden"</span>
          <span class="key ring">"Hides a pink tree"</span>
        }
        <span>"↑ North"</span>
      </figcaption>
    </figure>
    if not nursery.is_open { <Steps/> }
  </div>
}

// A pick can't reach past the map's edge, and these can.
view Steps() {
  <div class="steps" role="group" aria-label="Walking">
    <Step command={:west}><Icon name={icons.arrow_left}/></Step>
    <Step command={:north}><Icon name={icons.arrow_up}/></Step>
    <Step command={:south}><Icon name={icons.arrow_down}/></Step>
    <Step command={:east}><Icon name={icons.arrow_right}/></Step>
  </div>
}

view Step(command: Command, children: view()) {
  <button
    class="small icon {command.name}"
    aria-label={command.label}
    on.click={commands.run(command)}
  >
    children()
  </button>
}
