// The challenge that the visitor has set herself, or was sent. It's saved apart from the numbered
// one, which nothing here can reach.
import json { Json }
import storage
import ../rules/challenge { Challenge }
import ../rules/pattern
import ../rules/progress { Outcome }
import ../rules/sieve { HintCount, one_more_hint }
import ../rules/sight { Spot }

// No answer is saved, so a reload has to find one again.
data Planted { start: Spot, trees: Text }
data Attempt { planted: Planted, outcome: Outcome = :open, hint_count: HintCount = 0 }
Attempt is Json

live saved = storage.slot<Attempt?>("own", none)
live planted = @saved.value?.planted

pub live current = set_again(@planted)
pub live is_set = @current is not none
pub live outcome = @saved.value?.outcome else Outcome.open
pub live hint_count: HintCount = @saved.value?.hint_count else 0

fn set_again(kept: Planted?) -> Challenge? {
  Planted { start, trees } = try kept
  pattern.read(trees, start) catch _ { return none }
}

pub fn set(found: Challenge) {
  @saved.set(Attempt { planted: Planted { start: found.start, trees: pattern.write(found) } })
}

// Each of these three leaves alone a challenge that another tab set while this one was asleep.

pub fn take_hint() {
  seen = @planted
  @saved.change(newest => if edit newest is some(attempt) and attempt.planted == seen {
    attempt.hint_count = one_more_hint(attempt.hint_count)
  })
}

// Returns false unless it was still open.
pub fn finish(ending: Outcome) -> Bool {
  seen = @planted
  @saved.change(newest => {
    attempt = newest else return false
    if attempt.planted != seen or attempt.outcome != :open { return false }
    newest = Attempt { ..attempt, outcome: ending }
    true
  })
}

pub fn drop() {
  seen = @planted
  @saved.change(newest => if newest?.planted == seen { newest = none })
}

pub fn catch_up() { @saved.read_again() }

pub fn start_over() { @saved.set(none) }
