// Each hint rules out the spots that one more factor spoils.
import ./challenge { Challenge, Hint }
import ./map { is_within, map_middle, map_reach }
import ./sight { Spot }

// No two spots of a map are more than 12 rows apart, so these are all the primes that matter
// there.
const factors: List<Hint> = [2, 3, 5, 7, 11]

pub const most_hints = factors.size

pub type HintCount = Int where 0 <= it <= most_hints

pub fn first_hints(count: HintCount) -> List<Hint> { factors[..count] }

pub fn one_more_hint(count: HintCount) -> HintCount { min(count + 1, most_hints) }

// After the last hint, every square of the map that's still light is an answer.
pub proof fn last_hint_leaves_only_answers(set: Challenge, spot: Spot) {
  require is_within(map_reach, map_middle(set.start), spot)
  require every tree in set.trees { is_within(map_reach, map_middle(set.start), tree) }
  claim set.rules_out(spot, first_hints(most_hints)) == not set.is_solved_at(spot)
}
