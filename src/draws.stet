// Random draws from a fit's tails, for making up its futures.
//
// Plain draws would seldom reach the far tail, which a heavy-tailed shortfall mostly comes from. So
// large draws are made too often, and each has a weight that undoes that (importance sampling).
import random { Rng }
import ./distribution { Distribution }

// A number for each of four futures that are run side by side.
pub type Four = [F64; 4]

// Once they're weighted, each of the four values follows the distribution. They aren't independent,
// so they have to go to different futures. The last two mirror the first two, which makes an
// even-handed model's two sides agree.
pub data Draw { values: Four, weight: F64 }

// `wild_share` is the share of draws that are pushed out into the tails.
pub fn draw(edit rng: Rng, distribution: Distribution, wild_share: F64) -> Draw {
  // These are Marsaglia's and Bailey's polar methods. A point's direction and its squared distance
  // from the center are independent, and the second is uniform.
  (x, y) = point_in_circle(edit rng)
  uniform = x * x + y * y

  // Squaring a uniform number makes its density 1 / (2 sqrt(chance)).
  chance = if rng.chance(wild_share) { uniform * uniform } else { uniform }
  density = 1.0 - wild_share + wild_share / (2.0 * chance.sqrt())
  stretch = (squared_radius(distribution, chance) / uniform).sqrt()
  Draw { values: [x * stretch, y * stretch, -x * stretch, -y * stretch], weight: 1.0 / density }
}

// A point in the unit circle, other than its center.
fn point_in_circle(edit rng: Rng) -> (F64, F64) {
  loop {
    x = 2.0 * rng.float() - 1.0
    y = 2.0 * rng.float() - 1.0
    if 0.0 < x * x + y * y < 1.0 { return (x, y) }
  }
}

// The distribution is one coordinate of a point whose squared radius is over this with this chance.
fn squared_radius(distribution: Distribution, chance: F64) -> F64 {
  match distribution {
    :normal => -2.0 * chance.ln()
    :student_t(nu) => (nu - 2.0) * ((-2.0 / nu * chance.ln()).exp() - 1.0)
  }
}
