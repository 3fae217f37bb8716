// Tells a new pick on the map from the rest of a double click or tap.
import ../rules/sight { Spot }
import ../state/visit

// The presses of a double click or tap are within this many milliseconds and pixels of each other.
// That's less than a square, so a quick pick of the next one still counts.
const longest_gap = 500.0
const farthest_slip = 16.0

data Press { x: F64, y: F64, time: F64, walked_to: Spot }

var last_press: Press? = none

// The browser's count allows for someone who has set a slower double click, but may leave out taps.
pub fn repeats_last(event: PointerEvent) -> Bool {
  last = @last_press else return false
  (event.click_count > 1 or event.time_stamp - last.time <= longest_gap)
    and (event.x - last.x).hypot(event.y - last.y) <= farthest_slip
    and last.walked_to == visit.spot
}

// Call this once she has set off, so that any later step of hers ends the double click.
pub fn note(event: PointerEvent) {
  @last_press = Press { x: event.x, y: event.y, time: event.time_stamp, walked_to: visit.spot }
}
