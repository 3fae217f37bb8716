// The challenge that the visitor is on. That's her own if she has one, and otherwise the numbered
// one, which this file keeps for her next visit.
import storage
import widgets/toasts
import ../rules/challenge { Challenge, Hint }
import ../rules/harder { Harder }
import ../rules/planner
import ../rules/progress { Progress }
import ../rules/sieve { HintCount, first_hints, most_hints, one_more_hint }
import ../rules/sight { Spot }
import ./nursery
import ./own
import ./visit

// A held key leaves her on each spot until it next repeats, which is too brief to count as a stop.
const shortest_stop = 250ms

live saved = storage.slot("challenge", Progress())
live start = @saved.value.start
live numbered = planner.numbered(@number, @start)

pub live number = @saved.value.number
pub live outcome = if own.is_set { own.outcome } else { @saved.value.outcome }
pub live solved_count = @saved.value.solved_count()
pub live current = own.current else @numbered
pub live pink_trees = nursery.draft?.trees else @current.trees

// How many hints she has asked for, by the challenge's number.
live hint_counts = storage.slot("hints", Map<u32, HintCount>())

live hint_count: HintCount = if own.is_set {
  own.hint_count
} else {
  @hint_counts.value.get(@number) else 0
}

pub live hints: List<Hint> = first_hints(if @outcome == :open { @hint_count } else { 0 })
pub live has_more_hints = @hint_count < most_hints

pub live offers_one_more = visit.has_arrived and harder.is_offered(@current, @outcome, visit.spot)

// What "One more tree" last made. It isn't saved, so after a reload the new tree is like the rest.
var last_made: Harder? = none

// The new tree's letter is news until she takes a hint, or the challenge is over.
pub live new_letter: Text? = if @last_made is some(made)
    and made.set == @current
    and @outcome == :open
    and @hints.is_empty() {
  made.set.trees.find(made.added).map(at => Text(planner.letters[at]))
} else {
  none
}

pub fn take_hint() {
  if own.is_set { return own.take_hint() }
  current_number = @number
  @hint_counts.change(
    counts => counts[current_number] = one_more_hint(counts.get(current_number) else 0)
  )
}

pub fn is_ruled_out(spot: Spot) -> Bool { @current.rules_out(spot, @hints) }

// A tab that was asleep may have missed another's saves. Then this catches up and returns false,
// so that she doesn't lose what she solved there.
fn save(next: Progress) -> Bool {
  // The numbered challenge waits while she plants or plays her own.
  if own.is_set or nursery.is_open { return false }

  seen = @saved.value
  @saved.change(newest => {
    if newest != seen { return false }
    newest = next
    true
  })
}

task check_where_she_stops {
  run while visit.has_arrived
  restart on visit.spot

  await sleep(shortest_stop)
  if nursery.is_open { return }
  if visit.walked_for_own { check_own() } else { check_numbered() }
}

fn check_own() {
  set = own.current else return
  if set.is_solved_at(visit.spot) and own.finish(:solved) { celebrate() }
}

fn check_numbered() {
  own.catch_up()
  next = @saved.value.after_stopping(@numbered, visit.spot)
  if next != @saved.value and save(next) { celebrate() }
}

pub action celebrate() {
  restart if running

  visit.tour(@current.trees)
  name = if own.is_set { "Your challenge is" } else { "Challenge {@number}" }
  toasts.show("{name} solved: every pink tree is visible from here.", kind: :success)
  await sleep(6s)
}

pub fn show_answer() {
  is_shown = if own.is_set { own.finish(:shown) } else { save(@saved.value.after_being_shown()) }
  if not is_shown { return }
  visit.walk_to(@current.answer)
  visit.tour(@current.trees)
}

pub fn begin_next() {
  if @outcome == :open or not save(@saved.value.after_moving_on(visit.spot)) { return }

  face_the_plot()
}

// New trees are to the north.
fn face_the_plot() { visit.look(gaze => gaze.aim(visit.first_heading, 1.0)) }

pub fn begin_planting() {
  claim save never called

  nursery.open(visit.spot)
  face_the_plot()
}

pub fn begin_own(set: Challenge) {
  claim save never called

  nursery.close()
  switch_to_own(set, set.start)
  face_the_plot()
}

pub fn add_one_more_tree() {
  claim save never called

  made = harder.add_tree(@current, visit.spot) else {
    toasts.show("No tree will do: none that's hidden from here leaves an answer within reach.")
    return
  }

  switch_to_own(made.set, visit.spot)
  visit.face(made.added)
  @last_made = made
}

fn switch_to_own(set: Challenge, spot: Spot) {
  @last_made = none
  visit.note_where_she_leaves()
  own.set(set)
  visit.walk_to(spot)
}

pub fn go_back_to_numbered() {
  own.drop()
  if own.is_set { return }
  visit.walk_back_from_own()
  face_the_plot()
}

pub fn start_over() {
  @saved.set(Progress())
  @hint_counts.set(Map())
  nursery.close()
  own.start_over()
}
