import ./avenue { Avenue }

fn fraction(across: Int, along: Int) -> Fraction { Avenue.toward(across, along).fraction() }

test "the first sheet has the simplest fractions, and counts what's found above each" {
  sheet = forks(Branch.trunk(), [fraction(1, 2), fraction(2, 5), fraction(1, 9), fraction(0, 1)])
  expect sheet.size == 31
  expect sheet[..7].map(fork => fork.branch.fork().name()).join(" ")
    == "1/1 1/2 2/1 1/3 2/3 3/2 3/1"
  expect sheet[..7].map(fork => fork.found_above) == [3, 2, 0, 2, 0, 0, 0]
  expect sheet.count(fork => fork.is_found) == 2
}

expect sheet_of(fraction(1, 5)) == Branch.trunk()
expect sheet_of(fraction(1, 6)).fork() == fraction(1, 5)

test "an avenue's sheet shows it exactly once" (across: u8, along: u8) {
  name = fraction(1 + Int(across), 1 + Int(along))
  expect forks(sheet_of(name), [name]).count(fork => fork.is_found) == 1
}

test "climbing passes over bare sheets, both ways" {
  found = [fraction(1, 100), fraction(1, 500)]
  expect sheet_above(sheet_of(fraction(1, 6)), found).fork() == fraction(1, 97)
  expect sheet_below(sheet_of(fraction(1, 500)), found).fork() == fraction(1, 97)
  expect sheet_below(sheet_of(fraction(1, 100)), found) == Branch.trunk()
}

// The level and position that the turns of a path come to, on the sheet that shows its end. It
// finds the turns by subtraction, and shares no code with the branches.
fn place_on_sheet(across: Int, along: Int) -> (Int, Int) {
  var top = across, bottom = along, level = 0, position = 0
  while top != bottom {
    if level == 4 { (level, position) = (0, 0) }
    level += 1
    position = 2 * position + (if top > bottom { 1 } else { 0 })
    if top > bottom { top -= bottom } else { bottom -= top }
  }

  (level, position)
}

test "each avenue that zooming can open flowers once on its sheet, and in the right place" {
  set_time_limit(120s)
  for across in each(1..=16)..768 by 16 {
    for along in 1..768 {
      if across.gcd(along) != 1 or across * across + along * along > 768 * 768 { continue }
      name = fraction(across, along)
      flowers = forks(sheet_of(name), [name]).filter(fork => fork.is_found)
      expect flowers.map(fork => (fork.level, fork.position)) == [place_on_sheet(across, along)]
    }
  }
}

// The flowers above a sheet's base, found by climbing each tip that has a count.
fn flowers_above(base: Branch, found: [Fraction]) -> List<Fraction> {
  var flowers = List<Fraction>()
  for fork in forks(base, found) {
    if fork.level > 0 and fork.is_found { flowers.push(fork.branch.fork()) }
    if fork.level == sheet_height and fork.found_above > 0 {
      next = sheet_above(fork.branch, found)
      higher = flowers_above(next, found)
      expect higher.size == fork.found_above and sheet_below(next, found) == base
      flowers.extend(higher)
    }
  }

  flowers
}

test "climbing from the trunk reaches each found avenue once, and climbing down goes back" (
  pairs: List<(u16, u16)>,
) {
  names = pairs.map(((across, along)) => fraction(1 + across % 768, 1 + along % 768))
  found = Set.of(names).keys()
  flowers = flowers_above(Branch.trunk(), found)
  expect flowers.map(name => name.name()).sorted()
    == found.map(name => name.name()).filter(name => name != "1/1").sorted()
}

test "climbing stops at a bare sheet if it has two ways up" {
  found = [fraction(1, 500), fraction(10, 41)]
  expect sheet_above(sheet_of(fraction(1, 6)), found).fork() == fraction(1, 5)
}
