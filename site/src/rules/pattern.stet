// A challenge's trees as text, for a link or a save: each one's east and north from the start.
import ./challenge { Challenge }
import ./map { is_on_map }
import ./planting { Planting, Refusal }
import ./sight { Coordinate, Spot }
import ./verdict { Verdict, judge }

pub type Fault = not_numbers | half_a_pair | twice | refused(Refusal) | unsettable(Verdict)

pub fn Fault.in_words(self) -> Text {
  match self {
    :not_numbers => "Its trees aren't a list of row numbers."
    :half_a_pair => "It ends with half a pair of numbers."
    :twice => "It lists a tree twice."
    :refused(refusal) => refusal.in_words()
    :unsettable(judged) => judged.in_words()
  }
}

pub fn write(set: Challenge) -> Text {
  set.trees.map(tree => "{tree.east - set.start.east},{tree.north - set.start.north}").join(",")
}

// The trees are planted and judged as she would have, so text can set nothing that she couldn't.
pub fn read(text: Str, standing: Spot) -> Challenge {
  claim if succeeds {
    result.start == Planting(standing).start
      and result.trees.size <= 12
      and result.trees.all_distinct(tree => tree)
      and every tree in result.trees { is_on_map(result.start, tree) and tree != result.start }
  }

  var numbers = List<Int>()
  for part in text.split(',') { numbers.push(part.to_int() else fail Fault.not_numbers) }
  if numbers.size % 2 != 0 { fail Fault.half_a_pair }

  var planted = Planting(standing)
  for pair in numbers.chunks(2) {
    tree = offset(planted.start, pair[0], pair[1]) else fail Fault.refused(:off_the_map)
    if planted.trees.has(tree) { fail Fault.twice }
    if planted.toggle(tree) is some(refusal) { fail Fault.refused(refusal) }
  }

  judged = judge(planted)
  judged.challenge() else fail Fault.unsettable(judged)
}

fn offset(start: Spot, east: Int, north: Int) -> Spot? {
  start.moved(try Coordinate.of(east), try Coordinate.of(north))
}
