// The branching of the avenues, which is the Stern–Brocot tree. The widest avenue between two
// neighbors has the sum of their rows across and the sum of their rows along.
import ./avenue { Avenue, Fraction }

// All the avenues between two neighbors.
pub type Branch { pub readonly left: Fraction, pub readonly right: Fraction }
  claim @right.across * @left.along - @left.across * @right.along == 1

pub fn Branch.trunk() -> Branch {
  Branch { left: Avenue.toward(0, 1).fraction(), right: Avenue.toward(1, 0).fraction() }
}

// The avenue at which this branch forks.
pub fn Branch.fork(self) -> Fraction {
  // The sums never need reducing.
  claim result.across == @left.across + @right.across and result.along == @left.along + @right.along

  (across, along) = (@left.across + @right.across, @left.along + @right.along)
  way = Avenue.toward(across, along)
  prove across.gcd(along) * (way.east * @left.along - @left.across * way.north) == 1
  prove across.gcd(along) == 1
  way.fraction()
}

pub fn Branch.halves(self) -> (Branch, Branch) {
  (Branch { left: @left, right: @fork() }, Branch { left: @fork(), right: @right })
}

pub fn Branch.holds(self, name: Fraction) -> Bool { is_less(@left, name) and is_less(name, @right) }

fn is_less(a: Fraction, b: Fraction) -> Bool { a.across * b.along < b.across * a.along }

// The branches from the trunk up to the one that forks at an avenue. 0/1 and 1/0 have none.
pub fn path_to(name: Fraction) -> List<Branch> {
  var path = List<Branch>(), branch = Branch.trunk()
  while branch.holds(name) {
    path.push(branch)
    (left, right) = branch.halves()
    branch = if left.holds(name) { left } else { right }
  }

  path
}
