// Takes the visitor from one challenge to another, and between playing and planting.
import ../rules/challenge { Challenge }
import ../rules/sight { Spot }
import ./numbered
import ./nursery
import ./one_more
import ./own
import ./quest
import ./visit

pub fn begin_next() {
  if numbered.move_on(visit.spot) { face_the_trees() }
}

pub fn begin_planting() {
  claim numbered.save_progress never called

  nursery.open(visit.spot)
  face_the_trees()
}

pub fn begin_own(set: Challenge) {
  claim numbered.save_progress never called

  nursery.close()
  one_more.forget()
  switch_to_own(set, set.start)
  face_the_trees()
}

pub fn add_one_more_tree() {
  claim numbered.save_progress never called

  made = one_more.make() else return
  switch_to_own(made.set, visit.spot)
  visit.face(made.added)
}

fn switch_to_own(set: Challenge, spot: Spot) {
  // Another tab may have saved its own spot since she last moved.
  quest.save_spot(visit.spot)
  own.set(set)
  visit.walk_to(spot)
}

pub fn go_back_to_numbered() {
  own.drop()

  // Another tab may have set a newer one, which stays.
  if quest.kind == :own { return }
  visit.walk_back_to_numbered()
  face_the_trees()
}

// A new challenge's trees are to the north.
fn face_the_trees() { visit.look(gaze => gaze.aim(visit.first_heading, 1.0)) }
