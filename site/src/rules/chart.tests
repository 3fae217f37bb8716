import ./avenue { Avenue }

fn fraction(across: Int, along: Int) -> Fraction { Avenue.toward(across, along).fraction() }

test "the first sheet has the simplest fractions, and counts what's found above each" {
  sheet = forks(Branch.trunk(), [fraction(1, 2), fraction(2, 5), fraction(1, 9), fraction(0, 1)])
  expect sheet.size == 31
  expect sheet[..7].map(fork => fork.branch.fork().name()).join(" ")
    == "1/1 1/2 2/1 1/3 2/3 3/2 3/1"
  expect sheet[..7].map(fork => fork.found_above) == [3, 2, 0, 2, 0, 0, 0]
  expect sheet.count(fork => fork.is_found) == 2
}

expect sheet_of(fraction(1, 5)) == Branch.trunk()
expect sheet_of(fraction(1, 6)).fork() == fraction(1, 5)

test "an avenue's sheet shows it exactly once" (across: u8, along: u8) {
  name = fraction(1 + Int(across), 1 + Int(along))
  expect forks(sheet_of(name), [name]).count(fork => fork.is_found) == 1
}

test "climbing passes over bare sheets, both ways" {
  found = [fraction(1, 100), fraction(1, 500)]
  expect sheet_above(sheet_of(fraction(1, 6)), found).fork() == fraction(1, 97)
  expect sheet_below(sheet_of(fraction(1, 500)), found).fork() == fraction(1, 97)
  expect sheet_below(sheet_of(fraction(1, 100)), found) == Branch.trunk()
}
