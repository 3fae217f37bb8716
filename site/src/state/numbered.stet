// The numbered challenge, and how many the visitor has solved, which the browser keeps for her next
// visit.
import storage
import ../rules/planner
import ../rules/progress { Progress }
import ../rules/sieve { HintCount, one_more_hint }
import ../rules/sight { Spot, gate }
import ./nursery
import ./own
import ./round { Round }

live saved = storage.slot("challenge", Progress())
live saved_spot = storage.slot("spot", gate)

// How many hints she has asked for, by the challenge's number.
live hint_counts = storage.slot("hints", Map<u32, HintCount>())

pub live number = @saved.value.number
pub live solved_count = @saved.value.solved_count()

// These stand apart so that the trees are planned again only for another challenge.
live start = @saved.value.start
live planned = planner.numbered(@number, @start)

pub live in_play = Round {
  kind: :numbered,
  title: "Challenge {@number}",
  set: @planned,
  outcome: @saved.value.outcome,
  hint_count: @hint_counts.value.get(@number) else 0,
  saved_spot: @saved_spot.value,
}

pub fn save_spot(spot: Spot) { @saved_spot.set(spot) }

pub fn take_hint() {
  current_number = @number
  @hint_counts.change(
    counts => counts[current_number] = one_more_hint(counts.get(current_number) else 0)
  )
}

// Returns whether stopping here solved it.
pub fn stop_at(spot: Spot) -> Bool {
  // Another tab may have set a challenge of her own while this one was asleep.
  own.catch_up()
  next = @saved.value.after_stopping(@planned, spot)
  next != @saved.value and save_progress(next)
}

// Returns whether she's to be shown the answer.
pub fn give_up() -> Bool { save_progress(@saved.value.after_being_shown()) }

// Returns whether she has gone on to the next challenge, which starts on this spot.
pub fn move_on(spot: Spot) -> Bool {
  @saved.value.outcome != :open and save_progress(@saved.value.after_moving_on(spot))
}

// A tab that was asleep may have missed another's saves. Then this catches up and returns false,
// so that she doesn't lose what she solved there.
fn save_progress(next: Progress) -> Bool {
  // The numbered challenge waits while she plants or plays her own.
  if own.in_play is not none or nursery.is_open { return false }

  seen = @saved.value
  @saved.change(newest => {
    if newest != seen { return false }
    newest = next
    true
  })
}

pub fn start_over() {
  @saved.set(Progress())
  @saved_spot.set(gate)
  @hint_counts.set(Map())
}
