// The branching of the avenues, which is the Stern–Brocot tree. The widest avenue between two
// neighbors has the sum of their rows across and the sum of their rows along.
import ./avenue { Avenue, Fraction }

// All the avenues between two neighbors.
pub type Branch { pub readonly left: Fraction, pub readonly right: Fraction }
  claim @right.across * @left.along - @left.across * @right.along == 1

pub fn Branch.trunk() -> Branch {
  Branch { left: Avenue.toward(0, 1).fraction(), right: Avenue.toward(1, 0).fraction() }
}

// The avenue at which this branch forks.
pub fn Branch.fork(self) -> Fraction {
  // The sums never need reducing.
  claim result.across == @left.across + @right.across and result.along == @left.along + @right.along

  (across, along) = (@left.across + @right.across, @left.along + @right.along)
  way = Avenue.toward(across, along)
  prove across.gcd(along) * (way.east * @left.along - @left.across * way.north) == 1
  prove across.gcd(along) == 1
  way.fraction()
}

pub fn Branch.halves(self) -> (Branch, Branch) {
  claim is_left_half(result.0, self) and is_right_half(result.1, self)

  (Branch { left: @left, right: @fork() }, Branch { left: @fork(), right: @right })
}

pub fn Branch.holds(self, name: Fraction) -> Bool { is_less(@left, name) and is_less(name, @right) }

fn is_less(a: Fraction, b: Fraction) -> Bool { a.across * b.along < b.across * a.along }

// The branches from the trunk up to the one that forks at an avenue. 0/1 and 1/0 have none.
pub fn path_to(name: Fraction) -> List<Branch> {
  claim terminates
  claim never panics
  claim if name.across == 0 or name.along == 0 { result.is_empty() } else { leads_to(result, name) }

  var path = List<Branch>(), branch = Branch.trunk()
  while branch.holds(name) {
    // Each fork has more rows than the one below it, and none on the way has more than the avenue.
    decreases name.across + name.along - path.size
    invariant path.size + 2
      <= branch.left.across + branch.left.along + branch.right.across + branch.right.along
    invariant is_climb(path + [branch])
    invariant if path.is_empty() {
      is_trunk(branch)
    } else {
      name.across > 0
        and name.along > 0
        and (branch.holds(name) or forks_at(path[path.size - 1], name))
    }

    proof fork_is_widest(branch, name)
    proof in_line_with_fork(branch, name)
    path.push(branch)
    (left, right) = branch.halves()
    branch = if left.holds(name) { left } else { right }
  }

  path
}

spec fn forks_at(branch: Branch, name: Fraction) -> Bool {
  name.across == branch.left.across + branch.right.across
    and name.along == branch.left.along + branch.right.along
}

spec fn is_trunk(branch: Branch) -> Bool {
  (branch.left.across, branch.left.along, branch.right.across, branch.right.along) == (0, 1, 1, 0)
}

spec fn is_left_half(half: Branch, whole: Branch) -> Bool {
  half.left == whole.left and forks_at(whole, half.right)
}

spec fn is_right_half(half: Branch, whole: Branch) -> Bool {
  forks_at(whole, half.left) and half.right == whole.right
}

// A place on the chart is a climb from the trunk, which goes left or right at each fork.
spec fn is_climb(path: [Branch]) -> Bool {
  path.size > 0 and is_trunk(path[0]) and every i in 1..path.size {
    is_left_half(path[i], path[i - 1]) or is_right_half(path[i], path[i - 1])
  }
}

spec fn leads_to(path: [Branch], name: Fraction) -> Bool {
  is_climb(path) and forks_at(path[path.size - 1], name)
}

// No avenue between two neighbors has fewer rows than their fork, either across or along.
pub proof fn fork_is_widest(branch: Branch, name: Fraction) {
  require branch.holds(name)
  claim name.across >= branch.left.across + branch.right.across
  claim name.along >= branch.left.along + branch.right.along
}

// No two climbs lead to the same avenue.
pub proof fn has_one_place(name: Fraction, one: [Branch], other: [Branch]) {
  require leads_to(one, name) and leads_to(other, name)
  claim one == other

  // A branch's halves don't overlap, so both climbs turn the same way at each fork. Neither half
  // holds the fork, so neither climb can go on past it.
  shorter = min(one.size, other.size)
  prove every i in 0..shorter { one[i] == other[i] }
  prove one[shorter - 1] == other[shorter - 1]
  if one.size > shorter { held_all_the_way(name, one, shorter) }
  if other.size > shorter { held_all_the_way(name, other, shorter) }
  prove one.size == other.size
}

proof fn held_all_the_way(name: Fraction, path: [Branch], at: Int) {
  require leads_to(path, name) and 0 <= at < path.size
  decreases path.size - at
  claim path[at].holds(name)

  if at + 1 < path.size { held_all_the_way(name, path, at + 1) }
}

// An avenue that's in neither half is the fork itself, since both are in lowest terms.
proof fn in_line_with_fork(branch: Branch, name: Fraction) {
  spec across = branch.left.across + branch.right.across
  spec along = branch.left.along + branch.right.along
  claim if name.across * along == name.along * across { forks_at(branch, name) }

  if name.across * along == name.along * across {
    times = name.across * branch.left.along - branch.left.across * name.along
    prove name.across % times == 0 and name.along % times == 0
  }
}
