// The challenge that the visitor is on. That's her own if she has one, and otherwise the numbered
// one.
import ../rules/challenge { Hint }
import ../rules/sieve { first_hints, most_hints }
import ../rules/sight { Spot }
import ./numbered
import ./nursery
import ./own

live in_play = own.in_play else numbered.in_play

pub live kind = @in_play.kind
pub live title = @in_play.title
pub live current = @in_play.set
pub live outcome = @in_play.outcome
pub live saved_spot = @in_play.saved_spot
pub live hints: List<Hint> = first_hints(if @outcome == :open { @in_play.hint_count } else { 0 })
pub live has_more_hints = @in_play.hint_count < most_hints
pub live pink_trees = nursery.draft?.trees else @current.trees

pub fn is_ruled_out(spot: Spot) -> Bool { @current.rules_out(spot, @hints) }

pub fn save_spot(spot: Spot) {
  match @kind {
    :numbered => numbered.save_spot(spot)
    :own => own.save_spot(spot)
  }
}

pub fn take_hint() {
  match @kind {
    :numbered => numbered.take_hint()
    :own => own.take_hint()
  }
}

// Returns whether she's to be shown the answer.
pub fn give_up() -> Bool {
  match @kind {
    :numbered => numbered.give_up()
    :own => own.give_up()
  }
}

pub fn start_over() {
  numbered.start_over()
  nursery.close()
  own.start_over()
}
