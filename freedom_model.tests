// A plain model of sets of motions, by the textbook's Gaussian elimination. It shares only the
// fraction and vector arithmetic with the package.
import ./fraction { Fraction }
import ./twist { Twist }

// Returns how many of the motions are independent.
pub fn rank(motions: [Twist]) -> Int {
  var rows = motions.map(motion => six_numbers(motion)), pivots = 0
  for column in 0..6 {
    at = rows.find_where(row => not row[column].is_zero()) else continue
    pivot = rows.remove(at)
    rows = rows.map(row => {
      List.filled_by(6, i => row[i].mul(pivot[column]).sub(pivot[i].mul(row[column])))
    })

    pivots += 1
  }

  pivots
}

// Returns true if the two lists have the same sums and multiples.
pub fn span_alike(some_motions: List<Twist>, others: List<Twist>) -> Bool {
  both = rank(some_motions + others)
  both == rank(some_motions) and both == rank(others)
}

fn six_numbers(motion: Twist) -> List<Fraction> {
  at_origin = motion.velocity.add(motion.at.cross(motion.spin))
  [motion.spin.x, motion.spin.y, motion.spin.z, at_origin.x, at_origin.y, at_origin.z]
}
