// The challenge that the visitor is on. That's her own if she has one, and otherwise the numbered
// one.
import widgets/toasts
import ../rules/challenge { Challenge, Hint }
import ../rules/harder { Harder }
import ../rules/planner
import ../rules/sieve { first_hints, most_hints }
import ../rules/sight { Spot }
import ./numbered
import ./nursery
import ./own
import ./visit

// A held key leaves her on each spot until it next repeats, which is too brief to count as a stop.
const shortest_stop = 250ms

live in_play = own.in_play else numbered.in_play

pub live kind = @in_play.kind
pub live title = @in_play.title
pub live current = @in_play.set
pub live outcome = @in_play.outcome
pub live saved_spot = @in_play.saved_spot
pub live hints: List<Hint> = first_hints(if @outcome == :open { @in_play.hint_count } else { 0 })
pub live has_more_hints = @in_play.hint_count < most_hints
pub live pink_trees = nursery.draft?.trees else @current.trees

pub live offers_one_more = visit.has_arrived and harder.is_offered(@current, @outcome, visit.spot)

// What "One more tree" last made. It isn't saved, so after a reload the new tree is like the rest.
var last_made: Harder? = none

// The new tree's letter is news until she takes a hint, or the challenge is over.
pub live new_letter: Text? = if @last_made is some(made)
    and made.set == @current
    and @outcome == :open
    and @hints.is_empty() {
  made.set.trees.find(made.added).map(at => Text(planner.letters[at]))
} else {
  none
}

pub fn is_ruled_out(spot: Spot) -> Bool { @current.rules_out(spot, @hints) }

pub fn save_spot(spot: Spot) {
  match @kind {
    :numbered => numbered.save_spot(spot)
    :own => own.save_spot(spot)
  }
}

pub fn take_hint() {
  match @kind {
    :numbered => numbered.take_hint()
    :own => own.take_hint()
  }
}

// Returns whether she's to be shown the answer.
fn give_up() -> Bool {
  match @kind {
    :numbered => numbered.give_up()
    :own => own.give_up()
  }
}

task check_where_she_stops {
  run while visit.has_arrived
  restart on visit.spot

  await sleep(shortest_stop)
  if nursery.is_open { return }
  solved = if visit.can_solve_numbered {
    numbered.stop_at(visit.spot)
  } else {
    own.stop_at(visit.spot)
  }

  if solved { celebrate() }
}

pub action celebrate() {
  restart if running

  visit.tour(@current.trees)
  toasts.show("{@title} {@kind.once_solved}: every pink tree is visible from here.", kind: :success)
  await sleep(6s)
}

pub fn show_answer() {
  if not give_up() { return }
  visit.walk_to(@current.answer)
  visit.tour(@current.trees)
}

pub fn begin_next() {
  if numbered.move_on(visit.spot) { face_the_plot() }
}

// New trees are to the north.
fn face_the_plot() { visit.look(gaze => gaze.aim(visit.first_heading, 1.0)) }

pub fn begin_planting() {
  claim numbered.save_progress never called

  nursery.open(visit.spot)
  face_the_plot()
}

pub fn begin_own(set: Challenge) {
  claim numbered.save_progress never called

  nursery.close()
  switch_to_own(set, set.start)
  face_the_plot()
}

pub fn add_one_more_tree() {
  claim numbered.save_progress never called

  made = harder.add_tree(@current, visit.spot) else {
    toasts.show("No tree will do: none that's hidden from here leaves an answer within reach.")
    return
  }

  switch_to_own(made.set, visit.spot)
  visit.face(made.added)
  @last_made = made
}

fn switch_to_own(set: Challenge, spot: Spot) {
  @last_made = none

  // Another tab may have saved its own spot since she last moved.
  save_spot(visit.spot)
  own.set(set)
  visit.walk_to(spot)
}

pub fn go_back_to_numbered() {
  own.drop()

  // Another tab may have set a newer one, which stays.
  if @kind == :own { return }
  visit.walk_back_to_numbered()
  face_the_plot()
}

pub fn start_over() {
  numbered.start_over()
  nursery.close()
  own.start_over()
}
