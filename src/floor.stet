// The floor under a reported standard deviation, which keeps limits from vanishing while a series
// stands still. It applies to what's reported, and is never fed back into a recurrence.
import ./recurrence { ExpectedVariance, Variance }

// This holds the floor's square, since that's what is reported in place of a variance under it.
pub data Floor { variance: Variance }

pub fn Floor.new(deviation: F64) -> Floor {
  square = deviation * deviation

  // A tiny square has so few digits that it could be rounded to under the floor, or even to 0.
  Floor {
    variance: if square.sqrt() < deviation { square.nextafter(F64.infinity()) } else { square },
  }
}

pub fn Floor.allows(self, variance: ExpectedVariance) -> Bool {
  variance.sqrt() >= @variance.sqrt()
}
