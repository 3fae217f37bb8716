// How a challenge ends: the visitor stops on an answer, or asks to be shown one.
import widgets/toasts
import ./numbered
import ./nursery
import ./own
import ./quest
import ./visit

// A held key leaves her on each spot until it next repeats, which is too brief to count as a stop.
const shortest_stop = 250ms

task check_where_she_stops {
  run while visit.has_arrived
  restart on visit.spot

  await sleep(shortest_stop)
  if nursery.is_open { return }
  spot = visit.spot
  solves = if visit.can_solve_numbered { numbered.stop_at(spot) } else { own.stop_at(spot) }
  if solves { celebrate() }
}

pub action celebrate() {
  restart if running

  visit.tour(quest.current.trees)
  news = "{quest.title} {quest.kind.once_solved}: every pink tree is visible from here."
  toasts.show(news, kind: :success)
  await sleep(6s)
}

pub fn show_answer() {
  if not quest.give_up() { return }
  visit.walk_to(quest.current.answer)
  visit.tour(quest.current.trees)
}
