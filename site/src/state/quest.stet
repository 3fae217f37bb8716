// The challenge that the visitor is on, which the browser keeps for her next visit.
import json { Json }
import storage
import widgets/toasts
import ../rules/challenge { Hint }
import ../rules/planner
import ../rules/sight { Spot, gate }
import ./visit

// Each hint rules out the spots that one more of these factors spoils.
const hint_factors: List<Hint> = [2, 3, 5]

pub type Outcome = open | solved | shown
pub Outcome is Json

// The trees aren't saved. They're planned again, so even a saved challenge has had its answer
// found.
data Progress {
  number: u32 = 1,
  start: Spot = gate,
  outcome: Outcome = :open,
  solved_before: u32 = 0,
} where solved_before < number

Progress is Json

live saved = storage.slot("challenge", Progress {})
live start = @saved.value.start

pub live number = @saved.value.number
pub live outcome = @saved.value.outcome
pub live solved_count = @saved.value.solved_before + (if @outcome == :solved { 1 } else { 0 })
pub live current = planner.numbered(@number, @start)

// How many hints she has asked for, by the challenge's number.
var hint_counts = Map<u32, Int>()

live hints_shown = if @outcome == :open { @hint_counts.get(@number) else 0 } else { 0 }
pub live hints: List<Hint> = hint_factors[..@hints_shown]
pub live has_more_hints = @hints.size < hint_factors.size

pub fn take_hint() {
  if @has_more_hints { @hint_counts.get_or_insert(@number, 0) += 1 }
}

pub fn is_ruled_out(spot: Spot) -> Bool { @current.rules_out(spot, @hints) }

// Only an open challenge can be solved, so walking to an answer that she was shown doesn't count.
task check_where_she_stops {
  run while visit.has_arrived
  restart on visit.spot

  if @outcome == :open and @current.is_solved_at(visit.spot) {
    @saved.set(Progress { ..@saved.value, outcome: :solved })
    celebrate()
  }
}

pub action celebrate() {
  restart if running

  toasts.show("Challenge {@number} solved: every pink tree is visible from here.", kind: :success)
  await sleep(6s)
}

pub fn show_answer() {
  if @outcome == :open { @saved.set(Progress { ..@saved.value, outcome: :shown }) }
  visit.walk_to(@current.answer)
}

pub fn begin_next() {
  if @outcome == :open { return }
  @saved.set(Progress { number: @number + 1, start: visit.spot, solved_before: @solved_count })

  // The new trees are to the north.
  visit.look(gaze => gaze.aim(visit.first_heading, 1.0))
}

pub fn start_over() {
  @saved.set(Progress {})
  @hint_counts = Map()
}
