// What the words above the map ask of her while a challenge is open.
import ./challenge { Challenge, Hint }
import ./map { is_within, map_middle, map_reach, square }
import ./sight { Spot }

// The map follows her past its edge, so the part that she sees may not be the one she began on.
pub type Answers = on_the_map | left_behind | beyond_the_map | reached

pub fn where_answers_lie(set: Challenge, middle_shown: Spot) -> Answers {
  // She's sent to search the map that she sees just when it has an answer.
  claim (result is :on_the_map | :reached) == any spot: Spot {
    is_within(map_reach, middle_shown, spot) and set.is_solved_at(spot)
  }

  // She's told that the answers lie beyond the challenge's map just when they all do.
  claim (result is :beyond_the_map | :reached) == every spot: Spot {
    if set.is_solved_at(spot) { not is_within(map_reach, map_middle(set.start), spot) }
  }

  match (has_answer(set, map_middle(set.start)), has_answer(set, middle_shown)) {
    (true, true) => :on_the_map
    (true, false) => :left_behind
    (false, false) => :beyond_the_map
    (false, true) => :reached
  }
}

fn has_answer(set: Challenge, middle: Spot) -> Bool {
  square(middle, map_reach).any(spot => set.is_solved_at(spot))
}

pub fn Answers.in_words(self, tree_count: Int, hints: [Hint], new_letter: Text?) -> Text {
  factors = hints.map(factor => "{factor}").join(" or ")
  news = new_letter.map(letter => "The new tree is {letter}. ") else ""
  goal = "Find a spot from which all {tree_count} pink trees are visible."
  aim = if hints.is_empty() {
    "All {tree_count} pink trees must be visible."
  } else {
    "Dark squares are spoiled by a factor of {factors}."
  }

  match self {
    :on_the_map if not hints.is_empty() =>
      "Skip the dark squares. From each, some pink tree's two offsets share a factor of {factors}."
    :on_the_map if new_letter is none => "{goal} Pick a spot on the map to walk there."
    :on_the_map => news + goal
    :left_behind => "{news}No answer is on this part of the map. Head back toward the start. {aim}"
    :beyond_the_map =>
      "{news}The answers lie beyond the map. Step past its edge with the arrow buttons. {aim}"
    :reached => "{news}The answers lie beyond the map that you began on. This part has one. {aim}"
  }
}
