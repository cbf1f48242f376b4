// What each draw adds to an answer's variance, and how many draws that variance really rests on.

// The sum of the variances that some draws add, and the sum of their squares.
pub data Variance { total: F64, squares: F64 }

// Without this, rounding could leave 30 equal draws just short of 30.
const rounding_allowance = 1.000001

// A draw's term in a variance or a covariance. At very long odds its weight overflows to infinity,
// but a zero still adds nothing.
pub inline fn variance_term(weight: F64, first: F64, second: F64) -> F64 {
  if first == 0.0 or second == 0.0 { 0.0 } else { weight * first * second }
}

pub fn Variance.with_draw(self, added: F64) -> Variance {
  Variance { total: @total + added, squares: @squares + added * added }
}

// How many equal draws would say as much about the error as these do, by the Welch–Satterthwaite
// formula. If k draws give a share s of the variance, it's at most k / s², whatever the others are.
pub fn Variance.effective_draws(self, at_most: Int) -> Int {
  require at_most >= 0

  claim min(1, at_most) <= result <= at_most

  at_least = min(1, at_most)

  // Squares that a float can't hold say nothing about how the variance is shared.
  if not (F64.smallest_normal() <= @squares <= F64.max_value()) { return at_least }
  (@total / @squares * @total * rounding_allowance).to_int_clamped(at_least, at_most)
}
