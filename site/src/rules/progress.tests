import ./planner

const answer = Spot { east: -1, north: 0 }

test "stopping on an answer counts once, and not at all after she was shown one" {
  first = planner.numbered(1, gate)
  expect Progress().after_stopping(first, gate).solved_count() == 0
  expect Progress().after_stopping(first, answer).after_stopping(first, answer).solved_count() == 1
  expect Progress().after_being_shown().after_stopping(first, answer).solved_count() == 0
}

test "a save with the last number there is stays on that challenge" {
  last = Progress { number: u32.max_value(), outcome: :solved }
  expect last.after_moving_on(answer) == last
}

test "a save is read only if its count is possible" {
  expect json.try_decode<Progress>(`{"number":3,"outcome":"solved","solved_before":2}`)
      ?.solved_count()
    == 3
  expect json.try_decode<Progress>(`{"number":3,"solved_before":3}`) is none
  expect json.try_decode<Progress>(`{"number":0}`) is none
}
