// While the map has the focus, the arrows go the way that they point on it.
import ./commands { Command }

table step_for(key: Str) -> Command? {
  "ArrowUp"    => :north
  "ArrowDown"  => :south
  "ArrowLeft"  => :west
  "ArrowRight" => :east
  else         => none
}

pub fn steer(event: KeyEvent) {
  step = step_for(event.key) else return
  if take_key(event) { commands.run_by_key(step, event) }
}

// Keeps a key from the rest of the page, unless Alt, Ctrl or Meta is held. Returns whether it did.
pub fn take_key(event: KeyEvent) -> Bool {
  if event.alt or event.ctrl or event.meta { return false }
  event.prevent_default()
  event.stop_propagation()
  true
}
