// A random choice in proportion to weights.
import ./values { Allowance }

// Returns the position of one of the weights, or none if they're all 0.
pub fn draw(weights: [Allowance]) -> Size? {
  claim if result is some(at) {
    at < weights.size and weights[at] > 0
  } else {
    every weight in weights { weight == 0 }
  }

  winner(weights, Random.below(weights.sum()))
}

// The tickets are numbered from 0, and each position holds as many as its weight.
fn winner(weights: [Allowance], ticket: Int) -> Size? {
  proved require ticket >= 0
  claim if result is some(at) {
    at < weights.size and weights[..at].sum() <= ticket < weights[..at].sum() + weights[at]
  } else {
    ticket >= weights.sum()
  }

  var sold = 0
  for at, weight in weights {
    sold += weight
    if ticket < sold { return at }
  }

  none
}

expect List.filled_by(6, ticket => winner([0, 2, 0, 3], ticket)) == [1, 1, 3, 3, 3, none]
expect draw([]) is none and draw([0, 0]) is none and draw([0, 1]) == 1

// These are the most mirrors, with the most bandwidth.
expect draw(List.filled(2_000, 1_000_000_000_000_000)) is not none
