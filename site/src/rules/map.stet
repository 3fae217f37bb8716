// The map: the square of the orchard, 13 rows by 13, on which a challenge is planted and played.
import ./sight { Spot, farthest }

// It reaches this many rows each way from its middle.
pub const map_reach = 6

// A challenge's map lies a little north of its start, so that its trees are in front of her.
pub fn map_middle(start: Spot) -> Spot {
  // She starts on the map, so it needn't move to show her.
  claim is_within(map_reach, result, start)

  start.moved(0, 4) else start
}

pub fn is_on_map(start: Spot, spot: Spot) -> Bool {
  claim if start.north <= farthest - 4 { result == is_within(map_reach, map_middle(start), spot) }

  -6 <= spot.east - start.east <= 6 and -2 <= spot.north - start.north <= 10
}

// The map stays where it began until she leaves it, and then moves just enough to keep her on it.
pub fn middle_shown(start: Spot, standing: Spot) -> Spot {
  claim is_within(map_reach, result, standing)
  claim if is_within(map_reach, map_middle(start), standing) { result == map_middle(start) }

  middle = map_middle(start)
  Spot { east: follow(middle.east, standing.east), north: follow(middle.north, standing.north) }
}

fn follow(middle: Int, position: Int) -> Int {
  middle.clamp(position - map_reach, position + map_reach)
}

pub spec fn is_within(reach: Int, middle: Spot, spot: Spot) -> Bool {
  -reach <= spot.east - middle.east <= reach and -reach <= spot.north - middle.north <= reach
}

pub fn square(middle: Spot, reach: Int) -> List<Spot> {
  claim every spot in result { is_within(reach, middle, spot) }
  claim every spot: Spot {
    if is_within(reach, middle, spot) { result.has(spot) }
  }

  var spots = List<Spot>()
  for north in -reach..=reach {
    for east in -reach..=reach {
      invariant every done: Spot {
        if is_within(reach, middle, done)
            and (done.north - middle.north, done.east - middle.east) < (north, east) {
          spots.has(done)
        }
      }

      if middle.moved(east, north) is some(spot) { spots.push(spot) }
    }
  }

  spots
}
