// What's believed about several unknown numbers, as a joint normal distribution that readings
// narrow down. It's a Kalman filter, and knows nothing about knitting.

// A reading that's more standard deviations than this from what was expected may be a mistake.
const plausible_deviations = 2.5

// A list of these stands for a weighted sum of the unknowns.
pub data Term { index: Int, weight: F64 }

pub type Belief { pub readonly means: List<F64>, covariances: List<List<F64>> }

// Every unknown starts with a mean of 0.
pub fn Belief.new(count: Size, covariance: fn(Int, Int) -> F64) -> Belief {
  Belief {
    means: List.filled(count, 0.0),
    covariances: List.filled_by(count, i => List.filled_by(count, j => covariance(i, j))),
  }
}

pub fn Belief.variance_of(self, terms: [Term]) -> F64 {
  terms.sum(a => terms.sum(b => a.weight * b.weight * @covariances[a.index][b.index]))
}

// Learns from a reading of a sum, which came out `surprise` higher than expected. The less
// plausible a reading is, the less it counts.
pub fn Belief.observe(edit self, terms: [Term], surprise: F64, noise_variance: F64) {
  variance = max(@variance_of(terms) + noise_variance, (surprise / plausible_deviations).powi(2))

  // Each unknown's covariance with the sum.
  var links = List.filled(@means.size, 0.0)
  for term in terms {
    add_scaled(edit links, @covariances[term.index], term.weight)
  }

  add_scaled(edit @means, links, surprise / variance)
  for i, edit row in @covariances { add_scaled(edit row, links, -links[i] / variance) }
}

// Makes the unknowns from `first` on stand for new numbers, which are as `prior` has them. What
// they helped to learn about the earlier unknowns is kept.
pub fn Belief.renew_from(edit self, first: Size, prior: Belief) {
  for i in first..@means.size {
    @means[i] = prior.means[i]
    for j in 0..@means.size {
      covariance = if j < first { 0.0 } else { prior.covariances[i][j] }
      @covariances[i][j] = covariance
      @covariances[j][i] = covariance
    }
  }
}

// Puts some unknowns back as they were in `before`. What the others have learned since is kept.
pub fn Belief.restore(edit self, indexes: [Int], before: Belief) {
  for i in indexes {
    @means[i] = before.means[i]
    for j in indexes { @covariances[i][j] = before.covariances[i][j] }
  }
}

fn add_scaled(edit totals: [F64], values: [F64], factor: F64) {
  require totals.size == values.size

  for i, value in values { totals[i] += factor * value }
}
