// The view through the visitor's eyes, which she drags to turn and pinches to zoom.
import browser
import extra/gestures
import ../paint/picture { Picture }
import ../paint/sprites { Sprites }
import ../state/quest
import ../state/visit
import ./easel { easel }
import ./signs { Signs }

// A flick carries on as far as it would have gone in this many milliseconds.
const coasting_time = 110.0

live scene_easel = easel()
live size = @scene_easel.size

var pointers = gestures.Pointers.new()
var flick = gestures.Flick.new()

// A drag may begin on a sign, but a tap there is the sign's own.
var began_on_a_sign = false

live scenery = Picture { frame: @size, camera: visit.eye, pink_trees: quest.pink_trees }

// After a wipe the sprites are made afresh, since the browser may not have given them all back yet.
task paint_scenery {
  restart on @scene_easel.wipes

  await next_draw()
  stamps = Sprites()
  for used in stamps.canvases() { @scene_easel.watch_for_wipes(used) }
  canvas = document.element("canvas#orchard")
  await @scene_easel.keep_painted(
    canvas,
    () => @scenery,
    (picture, pen) => picture.paint(pen, stamps),
  )
}

fn press(event: PointerEvent) {
  if event.button != 0 { return }
  @began_on_a_sign = browser.event_of(event.handle)?.target?.as<HTMLButtonElement>() is not none
  @pointers.press(event)
  @flick = gestures.Flick.new()
}

fn drag(event: PointerEvent) {
  motion = @pointers.move(event) else return
  @flick.add(motion, event.time_stamp)
  (from, to) = (@size.side_at(motion.x - motion.dx), @size.side_at(motion.x))
  visit.look(gaze => gaze.pull(from, to, motion.scale))
}

fn lift(event: PointerEvent) {
  if @pointers.lift(event) and not @began_on_a_sign { return tap(@size.side_at(event.x)) }
  (speed, _) = @flick.speed(event.time_stamp) else (0.0, 0.0)
  release(-speed * coasting_time / @size.focal())
}

// A nearer tree is a larger target.
fn tap(side: F64) {
  eye = visit.eye
  nearest = eye.openings(@size.spread())
    .min_by(opening => (opening.side - side).abs() * eye.depth_of(opening.avenue))
  if nearest is some(opening) { visit.look(gaze => gaze.face(opening.avenue)) }
}

fn cancel(event: PointerEvent) {
  @pointers.cancel(event)
  release(0.0)
}

fn release(fling: F64) {
  if @pointers.count() > 0 or visit.sight_line.mode != :held { return }
  visit.look(gaze => gaze.let_go(fling.clamp(-1.0, 1.0)))
}

fn turn_wheel(event: PointerEvent) {
  event.prevent_default()
  motion = gestures.wheel(event, always_zooms: true)
  side = @size.side_at(motion.x)
  visit.look(gaze => gaze.zoom_by(motion.scale, side: side))
}

pub view Scene() {
  <div
    class="scene"
    on.wheel={turn_wheel(event)}
    on.pointerdown={press(event)}
    on.pointermove={drag(event)}
    on.pointerup={lift(event)}
    on.pointercancel={cancel(event)}
  >
    <canvas id="orchard" role="img" aria-label="Rows of almond trees, which go on forever"></canvas>
    <Signs frame={@size}/>
  </div>
}
