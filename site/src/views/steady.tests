import ../rules/planting { most_own_trees }
import ../rules/samples { far_trees, planted_at_gate, three_trees }
import ../rules/verdict { judge }

test "no advice is longer than the words that room is kept for" {
  answers = Answers.all[each(0..Answers.all.size)]
  hints = first_hints(each(0..=most_hints))

  // A new tree's letter is given only until she takes a hint.
  letter: Text? = if hints.is_empty() { "L" } else { none }
  expect answers.in_words(most_own_trees, hints, letter).size <= longest_words.size
}

test "no verdict is longer than the words that room is kept for" {
  plantings: List<List<(Int, Int)>> = [
    [],
    [(0, 1), (1, 1), (1, 2)],
    three_trees + [(1, 3)],
    three_trees,
    far_trees,
  ]
  verdicts = plantings.map(trees => judge(planted_at_gate(trees))) + [:not_found]
  expect verdicts.all(judged => judged.in_words().size <= longest_words.size)
}
