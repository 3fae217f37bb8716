// The challenge that the visitor has set herself, or was sent. It's saved apart from the numbered
// one, which nothing here can reach.
import json { Json }
import storage
import ../rules/challenge { Challenge }
import ../rules/pattern
import ../rules/progress { Outcome }
import ../rules/sieve { HintCount, one_more_hint }
import ../rules/sight { Spot, gate }
import ./round { Round }

// No answer is saved, so a reload has to find one again.
data Planted { start: Spot, trees: Text }
data Attempt { planted: Planted, outcome: Outcome = :open, hint_count: HintCount = 0 }
Attempt is Json

live saved = storage.slot<Attempt?>("own", none)
live saved_spot = storage.slot("own_spot", gate)

// These stand apart so that the trees are judged again only for another challenge.
live planted = @saved.value?.planted
live judged = set_again(@planted)

// It's none if she has no challenge of her own.
pub live in_play: Round? = if @judged is some(found) and @saved.value is some(attempt) {
  Round {
    kind: :own,
    title: "Your challenge",
    set: found,
    outcome: attempt.outcome,
    hint_count: attempt.hint_count,
    saved_spot: @saved_spot.value,
  }
} else {
  none
}

fn set_again(kept: Planted?) -> Challenge? {
  Planted { start, trees } = try kept
  pattern.read(trees, start) catch _ { return none }
}

pub fn set(found: Challenge) {
  @saved.set(Attempt { planted: Planted { start: found.start, trees: pattern.write(found) } })
}

pub fn save_spot(spot: Spot) { @saved_spot.set(spot) }

// `take_hint`, `finish` and `drop` each leave alone a challenge that another tab set while this one
// was asleep.

pub fn take_hint() {
  seen = @planted
  @saved.change(newest => if edit newest is some(attempt) and attempt.planted == seen {
    attempt.hint_count = one_more_hint(attempt.hint_count)
  })
}

// Returns whether stopping here solved it.
pub fn stop_at(spot: Spot) -> Bool {
  @judged is some(found) and found.is_solved_at(spot) and finish(:solved)
}

// Returns whether she's to be shown the answer.
pub fn give_up() -> Bool { finish(:shown) }

// Returns false unless it was still open.
fn finish(ending: Outcome) -> Bool {
  seen = @planted
  @saved.change(newest => {
    attempt = newest else return false
    if attempt.planted != seen or attempt.outcome != :open { return false }
    newest = Attempt { ..attempt, outcome: ending }
    true
  })
}

pub fn drop() {
  seen = @planted
  @saved.change(newest => if newest?.planted == seen { newest = none })
}

pub fn catch_up() { @saved.read_again() }

pub fn start_over() {
  @saved.set(none)
  @saved_spot.set(gate)
}
