// The chart of avenues. It never ends, so it's shown a sheet at a time, and the tips of one sheet
// are the bases of the next.
import ./avenue { Fraction }
import ./branch { Branch, path_to }

// A sheet shows this many forks above its base.
pub const sheet_height = 4

pub data Fork {
  branch: Branch,
  level: Int,
  position: Int,  // From the left, among the forks of its level.
  is_found: Bool,
  found_above: Int,
}

// The page never saves an avenue twice, but what it reads back may have been edited.
pub fn once_each(saved: [Fraction]) -> List<Fraction> {
  claim result.all_distinct(name => name)
  claim every name in saved { result.has(name) }
  claim every name in result { saved.has(name) }

  Set.of(saved).keys()
}

pub fn forks(base: Branch, found: [Fraction]) -> List<Fork> {
  var sheet = List<Fork>(), row: List<Branch> = [base]
  for level in 0..=sheet_height {
    var next_row = List<Branch>()
    for position, limb in row {
      name = limb.fork()
      found_above = found.count(other => other != name and limb.holds(other))
      sheet.push(Fork { branch: limb, level, position, is_found: found.has(name), found_above })
      (left, right) = limb.halves()
      next_row.extend([left, right])
    }

    row = next_row
  }

  sheet
}

// The base of the lowest sheet that shows an avenue.
pub fn sheet_of(name: Fraction) -> Branch {
  path = path_to(name)
  if path.size < 2 { Branch.trunk() } else { path[(path.size - 2) / sheet_height * sheet_height] }
}

// The sheet to show on climbing a tip. This passes over bare ones, of which 1/500 has over a
// hundred.
pub fn sheet_above(tip: Branch, found: [Fraction]) -> Branch {
  var base = tip
  while only_way_up(base, found) is some(next) { base = next }
  base
}

pub fn sheet_below(from: Branch, found: [Fraction]) -> Branch {
  var base = sheet_of(from.fork())
  while base != Branch.trunk() and only_way_up(base, found) is not none {
    base = sheet_of(base.fork())
  }

  base
}

// The one tip that leads to anything, if a sheet has nothing else to show above its base.
fn only_way_up(base: Branch, found: [Fraction]) -> Branch? {
  sheet = forks(base, found)
  if sheet.any(fork => fork.level > 0 and fork.is_found) { return none }
  [tip] = sheet.filter(fork => fork.level == sheet_height and fork.found_above > 0) else return none
  tip.branch
}
