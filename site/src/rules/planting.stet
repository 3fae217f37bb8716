// The trees that a visitor picks for a challenge of her own.
import ./challenge { letters }
import ./map { is_on_map }
import ./sight { Spot, farthest, gate }

pub const most_own_trees = 12

// How many steps from the start an answer is looked for.
pub const search_steps = 100

pub type Refusal = on_the_start | off_the_map | too_many

pub fn Refusal.in_words(self) -> Text {
  match self {
    :on_the_start => "A pink tree can't stand on the start."
    :off_the_map => "A pink tree can't stand off the map."
    :too_many => "There can't be more than {most_own_trees} pink trees."
  }
}

pub type Planting { pub readonly start: Spot, pub readonly trees: List<Spot> }
  claim has_room(@start)
  claim @trees.size <= most_own_trees <= letters.size
  claim every tree in @trees { is_on_map(@start, tree) and tree != @start }
  // They're in the order of their letters, and so none is there twice.
  claim every later in 0..@trees.size {
    every earlier in 0..later { letter_order(@trees[earlier]) < letter_order(@trees[later]) }
  }

// Whether all the spots that may be searched are in the orchard.
fn has_room(start: Spot) -> Bool {
  max(start.east.abs(), start.north.abs()) <= farthest - search_steps
}

fn letter_order(tree: Spot) -> (Int, Int) { (tree.east, tree.north) }

pub fn Planting.new(standing: Spot) -> Planting {
  claim result.trees.is_empty()
  claim result.start
    == (if max(standing.east.abs(), standing.north.abs()) <= farthest - 100 {
      standing
    } else {
      gate
    })

  Planting { start: if has_room(standing) { standing } else { gate }, trees: [] }
}

// Whether she could have planted these trees herself, from this start.
pub spec fn can_plant(start: Spot, trees: [Spot]) -> Bool {
  max(start.east.abs(), start.north.abs()) <= farthest - 100
    and trees.size <= 12
    and trees.all_distinct(tree => tree)
    and every tree in trees { is_on_map(start, tree) and tree != start }
}

// Unlike `new`, this never moves the start to the gate.
pub fn Planting.of(start: Spot, trees: [Spot]) -> Planting? {
  claim (result is not none) == can_plant(start, trees)
  claim if result is some(planted) {
    planted.start == start
      and planted.trees.size == trees.size
      and every tree: Spot { planted.trees.has(tree) == trees.has(tree) }
  }

  if not has_room(start) { return none }
  var planted = Planting(start)
  for tree in trees {
    if planted.trees.has(tree) or planted.toggle(tree) is not none { return none }
  }

  planted
}

// Turns a white spot pink, or a pink one white again.
pub fn Planting.toggle(edit self, spot: Spot) -> Refusal? {
  spec was_pink = old @trees.has(spot)
  claim (result is none)
    == (was_pink or (is_on_map(@start, spot) and spot != @start and old @trees.size < 12))
  claim @trees.has(spot) == (result is none and not was_pink)
  claim every other: Spot {
    if other != spot { @trees.has(other) == (old @trees).has(other) }
  }

  claim if result is none and not was_pink { @trees.size == old @trees.size + 1 }
  claim @start == old @start

  if @trees.find(spot) is some(at) {
    _ = @trees.remove(at)
    return none
  }

  if spot == @start { return :on_the_start }
  if not is_on_map(@start, spot) { return :off_the_map }
  if @trees.size == most_own_trees { return :too_many }
  at = @trees.find_where(tree => letter_order(spot) < letter_order(tree)) else @trees.size
  @trees.insert(at, spot)
  none
}
