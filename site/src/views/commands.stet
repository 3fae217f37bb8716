// What the keys and the toolbar can do.
import widgets/shortcuts
import ../state/nursery
import ../state/visit

const key_turn = 0.035

pub table Command | label: Str                 | keys: Str {
  turn_left       | "Turn left"                | "left"
  turn_right      | "Turn right"               | "right"
  previous_avenue | "Next avenue to the left"  | "shift+left"
  next_avenue     | "Next avenue to the right" | "shift+right"
  sweep           | "Turn slowly"              | "t"
  zoom_in         | "Zoom in"                  | "plus"
  zoom_out        | "Zoom out"                 | "-"
  unzoom          | "Zoom all the way out"     | "0"
  lean            | "Look behind it"           | "l"
  forward         | "Step forward"             | "up"
  back            | "Step back"                | "down"
  north           | "Step north"               | "w"
  west            | "Step west"                | "a"
  south           | "Step south"               | "s"
  east            | "Step east"                | "d"
}

// These never change. As constants, they'd hold up the proof of the claims in app.stet.
pub live listed = Command.all.map(command => bind(command, command.keys))

// On most keyboards + needs Shift, and shares its key with =.
live all = @listed + [bind(:zoom_in, "shift+plus"), bind(:zoom_in, "=")]

fn bind(command: Command, keys: Str) -> shortcuts.Command<Command> {
  shortcuts.Command { id: command, label: command.label, keys }
}

var listener = shortcuts.Listener()

pub fn press(key: KeyEvent) { run_by_key(@listener.press(key, @all) else return, key) }

pub fn run_by_key(command: Command, key: KeyEvent) {
  if not key.repeat or can_repeat(command) { run(command) }
}

// A held key doesn't flick a switch on and off, or take steps faster than she can walk.
fn can_repeat(command: Command) -> Bool {
  match command {
    :sweep | :lean => false
    :forward | :back | :north | :west | :south | :east => visit.has_arrived
    else => true
  }
}

pub fn run(command: Command) {
  match command {
    :turn_left => visit.look(gaze => gaze.turn(-key_turn))
    :turn_right => visit.look(gaze => gaze.turn(key_turn))
    :previous_avenue => visit.look(gaze => gaze.face_next(-1.0))
    :next_avenue => visit.look(gaze => gaze.face_next(1.0))
    :sweep => visit.look(gaze => gaze.toggle_sweep())
    :zoom_in => visit.look(gaze => gaze.zoom_by(2.0))
    :zoom_out => visit.look(gaze => gaze.zoom_by(0.5))
    :unzoom => visit.look(gaze => gaze.zoom_out_fully())
    :lean => visit.toggle_lean()
    :forward => step_ahead(1)
    :back => step_ahead(-1)
    :north => step(0, 1)
    :west => step(-1, 0)
    :south => step(0, -1)
    :east => step(1, 0)
  }
}

fn step_ahead(rows: Int) {
  (east, north) = visit.eye.nearest_row()
  step(rows * east, rows * north)
}

// She stands still while she plants, and the same keys move her cursor.
fn step(east: Int, north: Int) {
  if nursery.is_open { nursery.move_cursor(east, north) } else { visit.step(east, north) }
}
