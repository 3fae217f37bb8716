// Where the visitor is and what she's looking at.
import ../motion/camera { Camera }
import ../motion/gaze { Gaze }

// She begins between two avenues, so that the first one is hers to find.
const first_heading = 0.12

pub var sight_line = Gaze(first_heading)

pub live eye = Camera { heading: @sight_line.heading, zoom: @sight_line.zoom }
pub live faced = @eye.faced()?.avenue

pub fn look(change: fn(edit Gaze)) { change(edit @sight_line) }

task move {
  run while @sight_line.is_moving()

  var last_frame = await Window.next_frame()
  loop {
    now = await Window.next_frame()

    // A hidden tab gets no frames, so a long gap counts as a short one.
    @sight_line.advance(min(now - last_frame, 250.0) / 1000.0)
    last_frame = now
  }
}
