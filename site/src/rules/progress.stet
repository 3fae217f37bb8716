// How far the visitor has got through the challenges, and how many she has solved.
import json { Json }
import ./challenge { Challenge }
import ./sight { Spot, gate }

pub type Outcome = open | solved | shown
pub Outcome is Json

// The trees aren't saved. They're planned again, so even a saved challenge has had its answer
// found.
pub type Progress {
  pub readonly number: u32 = 1,
  pub readonly start: Spot = gate,
  pub readonly outcome: Outcome = :open,
  solved_before: u32 = 0,
} where solved_before < number

pub Progress is Json

pub fn Progress.new() -> Progress {
  claim result.number == 1 and result.outcome == :open and result.solved_count() == 0

  Progress {}
}

pub fn Progress.solved_count(self) -> Int {
  // She never has more solved than she has been set.
  claim 0 <= result <= @number

  @solved_before + (if @outcome == :solved { 1 } else { 0 })
}

// Only an open challenge can be solved, so walking to an answer that she was shown doesn't count.
pub fn Progress.after_stopping(self, challenge: Challenge, spot: Spot) -> Progress {
  spec solves = @outcome == :open and challenge.is_solved_at(spot)
  claim if solves { result.solved_count() == @solved_count() + 1 } else { result == self }
  claim if solves { result == Progress { ..self, outcome: :solved } }

  if @outcome != :open or not challenge.is_solved_at(spot) { return self }
  Progress { ..self, outcome: :solved }
}

pub fn Progress.after_being_shown(self) -> Progress {
  claim result.outcome != :open and result.solved_count() == @solved_count()
  claim result.number == @number and result.start == @start

  if @outcome == :open { Progress { ..self, outcome: :shown } } else { self }
}

// She can't skip an open challenge, or go past the last that a save can number.
pub fn Progress.after_moving_on(self, start: Spot) -> Progress {
  claim result.solved_count() == @solved_count()
  claim if @outcome == :open or @number == u32.max_value() {
    result == self
  } else {
    result.number == @number + 1 and result.start == start and result.outcome == :open
  }

  claim never panics

  if @outcome == :open { return self }
  number = @number.checked_add(1) else return self
  Progress { number, start, solved_before: u32(@solved_count()) }
}
